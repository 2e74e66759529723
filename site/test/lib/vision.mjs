// How far apart colors look, to people with and without color blindness. A color is its red, green
// and blue on the screen, each from 0 to 255.

// Chromium emulates each kind by applying one of these matrices to linear RGB. They're from Machado,
// Oliveira and Fernandes (2009).
const matrices = {
  "full color vision": [[1, 0, 0], [0, 1, 0], [0, 0, 1]],
  deuteranopia: [[0.367, 0.861, -0.228], [0.280, 0.673, 0.047], [-0.012, 0.043, 0.969]],
  protanopia: [[0.152, 1.053, -0.205], [0.115, 0.786, 0.099], [-0.004, -0.048, 1.052]],
}

export const visions = Object.keys(matrices)

const rgbToXyz = [[0.4124, 0.3576, 0.1805], [0.2126, 0.7152, 0.0722], [0.0193, 0.1192, 0.9505]]
const times = (matrix, [a, b, c]) => matrix.map(row => row[0] * a + row[1] * b + row[2] * c)
const white = times(rgbToXyz, [1, 1, 1])

function xyzOf(color, vision) {
  const linear = color
    .map(value => value / 255)
    .map(value => value <= 0.04045 ? value / 12.92 : ((value + 0.055) / 1.055) ** 2.4)
  const seen = times(matrices[vision], linear).map(value => Math.min(Math.max(value, 0), 1))
  return times(rgbToXyz, seen)
}

function labOf(color, vision) {
  const [x, y, z] = xyzOf(color, vision)
    .map((value, at) => value / white[at])
    .map(value => value > (6 / 29) ** 3 ? Math.cbrt(value) : value / (3 * (6 / 29) ** 2) + 4 / 29)
  return [116 * y - 16, 500 * (x - y), 200 * (y - z)]
}

// The plain distance in CIELAB.
export function distance(one, other, vision) {
  const [from, to] = [one, other].map(color => labOf(color, vision))
  return Math.hypot(...from.map((value, at) => value - to[at]))
}

// WCAG's ratio of the lighter color to the darker, from 1 to 21.
export function contrast(one, other, vision) {
  const lights = [one, other].map(color => xyzOf(color, vision)[1] + 0.05)
  return Math.max(...lights) / Math.min(...lights)
}
