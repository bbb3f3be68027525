// The colors that each park is known by: summer green, autumn gold, and a cool blue-green.
import ../rules/park { Park, Surface }

pub data Palette {
  lawn: Literal,
  long_grass: Literal,
  path: Literal,
  path_edge: Literal,
  tuft: Literal,
  dark_tuft: Literal,
  light_tuft: Literal,
  flower: Literal,
  rare_flower: Literal,
  near_hills: Literal,
  far_hills: Literal,
  arrow: Literal,
}

pub fn Palette.new(park: Park) -> Palette {
  match park {
    :green => green
    :hillside => hillside
    :valley => valley
  }
}

pub fn Palette.color_of(self, surface: Surface) -> Literal {
  match surface {
    :path => @path
    :lawn => @lawn
    :long_grass => @long_grass
    :sand => "#f3d68c"
  }
}

const green = Palette {
  lawn: "#93c263",
  long_grass: "#6b9c4c",
  path: "#e6d5b0",
  path_edge: "#c9bd8b",
  tuft: "#7fb255",
  dark_tuft: "#568a40",
  light_tuft: "#8db35a",
  flower: "#fffdf2",
  rare_flower: "#f9d648",
  near_hills: "#a9c795",
  far_hills: "#bdd6c6",
  arrow: "rgb(255 255 240 / 0.5)",
}

const hillside = Palette {
  lawn: "#c6b95e",
  long_grass: "#b08f45",
  path: "#f1e4cb",
  path_edge: "#b99a66",
  tuft: "#a89a48",
  dark_tuft: "#93723a",
  light_tuft: "#d0b060",
  flower: "#d8552f",
  rare_flower: "#fffdf2",
  near_hills: "#d3bd8c",
  far_hills: "#dccfc0",
  arrow: "rgb(95 65 20 / 0.55)",
}

const valley = Palette {
  lawn: "#66b48e",
  long_grass: "#3f8a6e",
  path: "#d5d8d0",
  path_edge: "#9db5a8",
  tuft: "#4f9f7c",
  dark_tuft: "#2f755e",
  light_tuft: "#62a888",
  flower: "#6f78dc",
  rare_flower: "#fffdf2",
  near_hills: "#86b5b0",
  far_hills: "#a9c2dc",
  arrow: "rgb(255 255 240 / 0.7)",
}
