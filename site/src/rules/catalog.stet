// The tools that can be picked without tracing. Sizes are in millimeters, and are typical ones.
import ../geometry/point { point }
import ../geometry/sketch { arc, circle, jaw, line, mirrored }
import ./design { Design, Grip }

pub const designs: List<Design> = flats() + wheels() + drivetrain() + brakes() + general()

fn flats() -> List<Design> {
  [
    Design {
      name: "Mini pump",
      job: :flats,
      hook: :j_hook,
      outline: line(
        "-12,0,6 34,0,3 34,20,3 12,20 12,110 16,113,2 16,200,9 -16,200,9 -16,113,2 -12,110"
      ),
      mark: point(18.0, 20.0),
      grip: Grip { from: 56 },
    },
    Design {
      name: "Pressure gauge",
      job: :flats,
      hook: :peg,
      outline: arc(point(0.0, 10.0), 10.0, -180.0, 0.0)
        + arc(point(0.0, 48.0), 32.0, -70.0, 75.0)
        + line("6,120 30,132,2 24,146,2 -6,132,5")
        + arc(point(0.0, 48.0), 32.0, 105.0, 250.0),
      cutouts: [circle(0.0, 9.0, 4.0)],
      mark: point(0.0, 8.0),
      grip: Grip { to: 55 },
    },
    Design {
      name: "Tire lever",
      job: :flats,
      hook: :peg,
      outline: mirrored("11,0,9 12,50,20 7,95,14 11,112,6 7,120,4"),
      cutouts: [circle(0.0, 12.0, 4.5)],
      mark: point(0.0, 10.0),
    },
    Design {
      name: "Scissors",
      job: :flats,
      hook: :peg,
      outline: mirrored("0,44 5,0,16 40,0,18 38,52,18 9,66,6 10,92,8 2,175,2"),
      cutouts: [
        line("12,7,10 33,7,10 31,46,12 9,52,8"),
        line("-12,7,10 -33,7,10 -31,46,12 -9,52,8"),
      ],
      mark: point(22.0, 10.0),
      grip: Grip { to: 40 },
    },
  ]
}

fn wheels() -> List<Design> {
  [
    Design {
      name: "Axle wrench",
      job: :wheels,
      hook: :j_hook,
      outline: arc(point(0.0, 14.0), 14.0, -235.0, 55.0)
        + line("6,34 8,162")
        + jaw(182.0, 18.0, 15.0, tilt: 15.0)
        + line("-8,162 -6,34"),
      cutouts: [circle(0.0, 14.0, 8.0)],
      mark: point(0.0, 9.0),
      grip: Grip { from: 28, to: 68 },
    },
    Design {
      name: "Cone wrench",
      job: :wheels,
      hook: :peg,
      outline: line("-10,135 -12,0,11 12,0,11 10,135") + jaw(162.0, 21.0, 17.0),
      cutouts: [circle(0.0, 13.0, 4.5)],
      mark: point(0.0, 11.0),
      grip: Grip { to: 62 },
    },
    Design {
      name: "Lockring spanner",
      job: :wheels,
      hook: :j_hook,
      outline: arc(point(26.0, 36.0), 36.0, -185.0, -20.0)
        + line("50,27 47,21")
        + arc(point(26.0, 36.0), 22.0, -55.0, -215.0)
        + line("14,60,3 9,76,8 10,205,9 -10,205,9 -9,70"),
      mark: point(26.0, 17.0),
      grip: Grip { from: 45 },
    },
    Design {
      name: "Spoke wrench",
      job: :wheels,
      hook: :peg,
      outline: mirrored("26,0,18 22,32,12 7,44,3 7,58,1 2,58 2,51"),
      cutouts: [mirrored("17,7,12 14,28,8 0,36,6")],
      mark: point(0.0, 10.0),
      grip: Grip { to: 76 },
    },
  ]
}

fn drivetrain() -> List<Design> {
  [
    Design {
      name: "Chain whip",
      job: :drivetrain,
      hook: :j_hook,
      outline: line(
        "-14,0,12 14,0,12 12,205,10 26,222,4 20,236,6 22,262,16 44,288,14 66,286,3"
          + " 67,295,3 40,298,18 12,267,18 10,242,3 -12,250,8"
      ),
      cutouts: [circle(0.0, 15.0, 5.0)],
      mark: point(0.0, 13.0),
      grip: Grip { to: 48 },
    },
    Design {
      name: "Pedal wrench",
      job: :drivetrain,
      hook: :j_hook,
      outline: line("-10,255 -14,0,13 14,0,13 10,255") + jaw(282.0, 22.0, 15.0, tilt: -30.0),
      cutouts: [circle(0.0, 15.0, 5.0)],
      mark: point(0.0, 13.0),
      grip: Grip { to: 55 },
    },
    Design {
      name: "Chain tool",
      job: :drivetrain,
      hook: :j_hook,
      outline: line(
        "-24,0,3 -14,0 -14,14 -8,14 -8,4 -3,4 -3,14 6,14 6,0 24,0,3 24,9 58,9 58,-23,2"
          + " 65,-23,2 65,48,2 58,48,2 58,17 24,17 24,28,3 8,30,4"
          + " 11,125,10 -13,125,10 -10,30,4 -24,28,3"
      ),
      mark: point(18.0, 30.0),
      grip: Grip { from: 50 },
    },
    Design {
      name: "Chain checker",
      job: :drivetrain,
      hook: :peg,
      outline: line(
        "-10,0,9 10,0,9 10,28 24,32,2 24,38,2 10,42 10,100 21,103,2"
          + " 21,108,2 10,111 10,150 26,158,2 24,166,3 -10,162,9"
      ),
      cutouts: [circle(0.0, 11.0, 4.0)],
      mark: point(0.0, 10.0),
      grip: Grip { from: 30, to: 58 },
    },
  ]
}

fn brakes() -> List<Design> {
  [
    Design {
      name: "Cable cutter",
      job: :brakes,
      hook: :j_hook,
      outline: mirrored(
        "0,16 5,0,2 20,12,10 19,44,8 13,56,5 38,110,30 38,198,7 24,198,7 25,115,26 0,68"
      ),
      mark: point(0.0, 73.0),
      grip: Grip { from: 42 },
    },
    Design {
      name: "Needle-nose pliers",
      job: :brakes,
      hook: :peg,
      outline: mirrored("2,0,1 12,56,6 9,72,4 32,118,26 27,190,6 15,190,6 19,122,22 0,82"),
      mark: point(0.0, 87.0),
      grip: Grip { from: 50 },
    },
    Design {
      name: "Rotor fork",
      job: :brakes,
      hook: :peg,
      outline: mirrored("10,0,9 8,105,10 17,122,8 15,160,3 3,160 3,128"),
      cutouts: [circle(0.0, 12.0, 4.0)],
      mark: point(0.0, 10.0),
      grip: Grip { to: 60 },
    },
    Design {
      name: "Torx driver",
      job: :brakes,
      hook: :ring,
      outline: mirrored("40,0,9 40,18,9 9,18,5 4,36 4,135,2"),
      mark: point(0.0, 20.0),
      grip: Grip { to: 26 },
    },
  ]
}

fn general() -> List<Design> {
  [
    Design {
      name: "Hammer",
      job: :general,
      hook: :heavy,
      outline: line(
        "-52,0,3 -32,0 -28,4 -18,0 22,0,10 56,22,2 20,16,8 13,32 10,34 10,140,20 15,275,10"
          + " -15,275,10 -10,140,20 -10,34 -18,30 -28,26 -32,30 -52,30,3"
      ),
      mark: point(0.0, 30.0),
      grip: Grip { from: 45 },
    },
    Design {
      name: "Hacksaw",
      job: :general,
      hook: :heavy,
      outline: line("0,0,26 0,200,14 22,238,10 92,262,8 100,232,8 78,216 78,0,3"),
      cutouts: [line("11,11,20 11,196,8 70,207 70,11")],
      mark: point(20.0, 20.0),
      grip: Grip { from: 70 },
    },
    Design {
      name: "Hex key",
      job: :general,
      hook: :peg,
      outline: line("0,0,18 48,0,1 48,10,1 10,10,9 10,165,1 0,165,1"),
      mark: point(16.0, 13.0),
    },
    Design {
      name: "Screwdriver",
      job: :general,
      hook: :peg,
      outline: mirrored("14,0,12 14,66,10 8,80,6 13,94,4 4,100 3,185 5,194 3,206"),
      cutouts: [circle(0.0, 13.0, 4.0)],
      mark: point(0.0, 11.0),
      grip: Grip { to: 49 },
    },
  ]
}
