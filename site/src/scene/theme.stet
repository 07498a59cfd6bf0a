// Each line has its own country and time of day.
import ../rules/lines { Route }

pub type Skyline = downs | volcano | alps

pub data Theme {
  zenith: Text,
  horizon: Text,
  sun: Text,
  // How far across and down the window the sun is.
  sun_at: (F64, F64),
  cloud: Text,
  skyline: Skyline = :downs,
  // The land, from the farthest to the nearest.
  mountains: Text,
  far_hills: Text,
  near_hills: Text,
  grass: Text,
  deep_grass: Text,
  leaves: Text,
  stone: Text,
  stone_shade: Text,
  // The chains have to stand out from the hills behind them.
  chain: Text = "#2b211c",
  is_night: Bool = false,
}

pub table theme_of(route: Route) -> Theme {
  :appia    => morning
  :latina   => harvest
  :flaminia => dawn
  :campana  => sunset
  :augusta  => night
}

const morning = Theme {
  zenith: "#5fa8cf",
  horizon: "#f8eccb",
  sun: "#fffbe6",
  sun_at: (0.8, 0.23),
  cloud: "#ffffffb8",
  mountains: "#b4c6cc",
  far_hills: "#a9bf9f",
  near_hills: "#8fae7c",
  grass: "#7c9c45",
  deep_grass: "#45662f",
  leaves: "#2f5133",
  stone: "#e2c596",
  stone_shade: "#b08d5f",
}

const harvest = Theme {
  zenith: "#4f9fb5",
  horizon: "#fde2a8",
  sun: "#fff6d5",
  sun_at: (0.3, 0.2),
  cloud: "#fff6e0b0",
  mountains: "#c6c4ab",
  far_hills: "#c9bd83",
  near_hills: "#b5a75f",
  grass: "#c39a3c",
  deep_grass: "#7c6226",
  leaves: "#46552b",
  stone: "#ecd6b0",
  stone_shade: "#b58f68",
}

const dawn = Theme {
  zenith: "#7484bd",
  horizon: "#ffd9bd",
  sun: "#fff1d6",
  sun_at: (0.84, 0.33),
  cloud: "#ffe3dab0",
  mountains: "#bdaec4",
  far_hills: "#9fa3b3",
  near_hills: "#7c9596",
  grass: "#5f8a62",
  deep_grass: "#2f5446",
  leaves: "#22423c",
  stone: "#e0b79c",
  stone_shade: "#a87c6b",
}

const sunset = Theme {
  zenith: "#4a3568",
  horizon: "#ffb162",
  sun: "#ffe9ad",
  sun_at: (0.17, 0.33),
  cloud: "#f7a07a88",
  skyline: :volcano,
  mountains: "#a5646c",
  far_hills: "#8a5560",
  near_hills: "#6b4a52",
  grass: "#66602f",
  deep_grass: "#35321f",
  leaves: "#2a2a1f",
  stone: "#dc9f6e",
  stone_shade: "#9c6549",
  chain: "#f6e3c8",
}

const night = Theme {
  zenith: "#0b1330",
  horizon: "#44598c",
  sun: "#f3f1df",
  sun_at: (0.78, 0.2),
  cloud: "#93a4d426",
  skyline: :alps,
  mountains: "#46598a",
  far_hills: "#30416b",
  near_hills: "#243458",
  grass: "#a9bbd9",
  deep_grass: "#56688f",
  leaves: "#13253a",
  stone: "#8d8fa6",
  stone_shade: "#5c5f7c",
  chain: "#e3e7f2",
  is_night: true,
}
