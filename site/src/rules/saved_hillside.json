{"rides":[
{"push":{"heading":-13,"speed":13,"lean":0},"goal":{"relative":"grandma","side":"left"},"outcome":"caught","meters":13.10742539659514},
{"push":{"heading":21,"speed":11,"lean":0},"goal":{"relative":"grandma","side":"right"},"outcome":"caught","meters":13.140081674343506},
{"push":{"heading":-17,"speed":11,"lean":1},"goal":{"relative":"grandpa","side":"left"},"outcome":"caught","meters":23.259186942714145},
{"push":{"heading":16,"speed":11,"lean":0},"goal":{"relative":"grandpa","side":"right"},"outcome":"caught","meters":23.16001956173042},
{"push":{"heading":-14,"speed":20,"lean":0},"goal":{"relative":"aunt","side":"left"},"outcome":"cushioned","meters":38.14897149578682},
{"push":{"heading":-5,"speed":11,"lean":1},"goal":{"relative":"aunt","side":"right"},"outcome":"caught","meters":34.418247570932124},
{"push":{"heading":-21,"speed":15,"lean":0},"goal":{"relative":"cousin","side":"left"},"outcome":"caught","meters":52.05612386383621},
{"push":{"heading":-7,"speed":11,"lean":0},"goal":{"relative":"cousin","side":"right"},"outcome":"caught","meters":51.93346557116615},
{"push":{"heading":-25,"speed":20,"lean":0},"goal":{"relative":"uncle","side":"left"},"outcome":"toppled","meters":109.89234963302012},
{"push":{"heading":-1,"speed":16,"lean":0},"goal":{"relative":"uncle","side":"left"},"outcome":"toppled","meters":108.14914380171729},
{"push":{"heading":-34,"speed":19,"lean":0},"goal":{"relative":"uncle","side":"left"},"outcome":"cushioned","meters":69.27690192873399}
]}
