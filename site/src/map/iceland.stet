// Places on the map, in degrees north and west.

pub const reykjavik = (64.13, 21.91)

// A rough coastline, clockwise from the tip of Reykjanes. It's only there to give people their
// bearings.
pub const coast: List<(F64, F64)> = [
  (63.80, 22.72), (63.97, 22.76), (64.08, 22.70), (63.98, 22.50), (64.03, 22.25), (64.06, 22.00),
  (64.16, 22.04), (64.18, 21.75), (64.27, 21.88), (64.38, 21.42), (64.31, 22.08), (64.45, 22.00),
  (64.55, 21.85), (64.48, 22.18), (64.66, 22.42), (64.79, 22.40), (64.81, 23.35), (64.73, 23.75),
  (64.87, 24.05), (64.93, 23.83), (64.90, 23.60), (65.01, 23.20), (65.08, 22.72), (65.02, 22.45),
  (65.04, 21.80), (65.20, 21.75), (65.11, 22.05), (65.17, 22.55), (65.45, 21.72), (65.44, 22.25),
  (65.56, 22.15), (65.51, 22.70), (65.56, 23.15), (65.41, 23.85), (65.50, 24.53), (65.63, 24.30),
  (65.54, 23.85), (65.79, 24.10), (65.68, 23.35), (65.88, 23.85), (65.87, 23.40), (66.05, 23.80),
  (66.19, 23.48), (66.03, 22.80), (65.88, 22.40), (66.07, 22.47), (66.21, 22.97), (66.26, 22.50),
  (66.35, 23.18), (66.46, 22.95), (66.46, 22.42), (66.26, 22.10), (66.03, 21.35), (65.78, 21.30),
  (65.76, 21.72), (65.58, 21.32), (65.43, 21.22), (65.16, 21.08), (65.45, 21.05), (65.69, 20.70),
  (65.53, 20.48), (65.70, 20.27), (66.07, 20.43), (66.12, 20.10), (65.75, 19.62), (65.76, 19.40),
  (66.05, 19.45), (66.19, 18.85), (65.97, 18.50), (65.68, 18.07), (65.93, 18.17), (66.17, 18.30),
  (66.15, 17.90), (65.98, 17.55), (66.20, 17.12), (66.11, 16.90), (66.20, 16.47), (66.50, 16.52),
  (66.54, 16.02), (66.38, 15.72), (66.23, 15.65), (66.16, 15.35), (66.38, 14.55), (66.12, 15.12),
  (66.03, 14.65), (65.75, 14.85), (65.78, 14.35), (65.60, 14.15), (65.52, 13.65), (65.30, 13.68),
  (65.07, 13.50), (64.99, 13.85), (64.80, 13.83), (64.66, 14.27), (64.41, 14.53), (64.24, 14.97),
  (64.25, 15.35), (64.04, 16.18), (63.80, 16.64), (63.77, 17.35), (63.68, 17.80), (63.52, 17.95),
  (63.39, 18.73), (63.40, 19.13), (63.53, 19.80), (63.54, 20.20), (63.73, 20.70), (63.87, 21.20),
  (63.82, 21.65), (63.84, 22.10), (63.82, 22.45),
]

pub const heimaey: List<(F64, F64)> = [(63.46, 20.33), (63.46, 20.22), (63.39, 20.27)]

pub const ice_caps: List<List<(F64, F64)>> = [
  // Vatnajökull
  [
    (64.16, 17.90), (64.35, 18.10), (64.55, 17.85), (64.73, 17.50), (64.78, 16.95), (64.68, 16.60),
    (64.75, 16.15), (64.65, 15.55), (64.45, 15.40), (64.28, 15.80), (64.10, 16.30), (63.93, 16.65),
    (64.12, 16.95), (63.99, 17.20), (64.17, 17.45),
  ],
  // Langjökull
  [(64.48, 20.45), (64.66, 20.50), (64.88, 19.90), (64.78, 19.75), (64.56, 20.00)],
  // Hofsjökull
  [(64.68, 19.05), (64.83, 19.22), (64.96, 18.85), (64.85, 18.50), (64.66, 18.65)],
  // Mýrdalsjökull
  [(63.55, 19.30), (63.68, 19.38), (63.80, 19.15), (63.73, 18.85), (63.55, 18.85)],
]
