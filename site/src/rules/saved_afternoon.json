{"rides":[
{"push":{"heading":0,"speed":6,"lean":0},"goal":{"relative":"grandma","side":"left"},"outcome":"toppled","meters":2.843037122666679},
{"push":{"heading":-12,"speed":20,"lean":0},"goal":{"relative":"grandma","side":"left"},"outcome":"cushioned","meters":17.32826809399997},
{"push":{"heading":22,"speed":14,"lean":0},"goal":{"relative":"grandma","side":"right"},"outcome":"caught","meters":13.105976589555523},
{"push":{"heading":-7,"speed":14,"lean":0},"goal":{"relative":"grandpa","side":"left"},"outcome":"caught","meters":23.143924100905043},
{"push":{"heading":20,"speed":15,"lean":0},"goal":{"relative":"grandpa","side":"right"},"outcome":"caught","meters":23.14527395466648},
{"push":{"heading":-26,"speed":20,"lean":2},"goal":{"relative":"aunt","side":"left"},"outcome":"caught","meters":34.55290540849917},
{"push":{"heading":16,"speed":13,"lean":-1},"goal":{"relative":"aunt","side":"right"},"outcome":"caught","meters":34.35692524717915},
{"push":{"heading":-15,"speed":15,"lean":1},"goal":{"relative":"cousin","side":"left"},"outcome":"caught","meters":51.5963616804653},
{"push":{"heading":25,"speed":20,"lean":-2},"goal":{"relative":"cousin","side":"right"},"outcome":"caught","meters":51.926856018117306},
{"push":{"heading":-2,"speed":18,"lean":-2},"goal":{"relative":"uncle","side":"left"},"outcome":"caught","meters":62.60858842488082},
{"push":{"heading":6,"speed":12,"lean":0},"goal":{"relative":"uncle","side":"right"},"outcome":"caught","meters":62.15113783123239},
{"push":{"heading":-20,"speed":20,"lean":0},"goal":{"relative":"sister","side":"left"},"outcome":"toppled","meters":59.13209110288674},
{"push":{"heading":13,"speed":20,"lean":0},"goal":{"relative":"sister","side":"left"},"outcome":"toppled","meters":95.52214417408432},
{"push":{"heading":-19,"speed":20,"lean":0},"goal":{"relative":"sister","side":"left"},"outcome":"toppled","meters":58.43686585158213},
{"push":{"heading":38,"speed":20,"lean":1},"goal":{"relative":"sister","side":"left"},"outcome":"toppled","meters":30.59955382372163},
{"push":{"heading":0,"speed":20,"lean":0},"goal":{"relative":"sister","side":"left"},"outcome":"toppled","meters":106.51702450069406},
{"push":{"heading":-5,"speed":17,"lean":-1},"goal":{"relative":"sister","side":"left"},"outcome":"caught","meters":87.17063573889585},
{"push":{"heading":-5,"speed":15,"lean":2},"goal":{"relative":"sister","side":"right"},"outcome":"caught","meters":86.69526039194749}
]}
