// The scene is a stack of drawings that share their coordinates. A narrow screen crops their sides,
// so all that matters to the game is between x = 340 and x = 1010.
pub const width = 1350
pub const height = 500

pub view Layer(children: view(), ...svg) {
  <svg viewBox="0 0 {width} {height}" preserveAspectRatio="xMidYMid slice" aria-hidden="true" ...>
    children()
  </svg>
}
