// The example's sketches. Each function gives those of one layer, by the drawing's number.
import ../rules/sketch { Stroke }
import ../rules/track { Drawing }
import ./pen { Spot, arc, curve, mirrored, on_both_sides, oval, toward }

pub fn mouth(drawing: Drawing) -> List<Stroke> {
  match drawing {
    1 => [arc((320, 160), (62, 24), 15, 165)]
    2 => grin(56, 22)
    3 => [oval((320, 178), (22, 24)), arc((320, 200), (14, 10), 200, 340)]
    4 => [
      oval((320, 178), (9, 9)), arc((320, 178), (20, 16), -40, 40),
      arc((320, 178), (20, 16), 140, 220),
    ]
    5 => grin(60, 42) + [arc((320, 208), (28, 20), 195, 345)]
    6 => grin(44, 30) + [curve([(306, 192), (310, 168), (330, 168), (334, 192)])]
    else => [arc((320, 164), (48, 12), 10, 170), arc((320, 180), (20, 9), 20, 160)]
  }
}

fn grin(half_width: F64, depth: F64) -> List<Stroke> {
  [arc((320, 162), (half_width, 5), 0, 180), arc((320, 162), (half_width, depth), 0, 180)]
}

type Eyes = ahead | aside | shut | happy

// An arm is drawn on the right of the paper, and mirrored for the left.
table Arm | elbow: Spot | hand: Spot | degrees: F64 {
  down    | (404, 244)  | (402, 278) | 90
  tucked  | (412, 262)  | (362, 258) | 190
  low     | (410, 242)  | (436, 270) | 50
  out     | (412, 252)  | (458, 240) | -20
  wide    | (436, 240)  | (482, 188) | -45
  high    | (448, 228)  | (472, 152) | -75
  inward  | (466, 218)  | (446, 142) | -110
}

table pose(drawing: Drawing) -> (Arm, Arm, Eyes) {
  1    => (:down, :down, :ahead)
  2    => (:tucked, :tucked, :shut)
  3    => (:down, :out, :ahead)
  4    => (:down, :wide, :aside)
  5    => (:low, :high, :aside)
  6    => (:low, :inward, :aside)
  7    => (:out, :out, :ahead)
  8    => (:high, :high, :happy)
  else => (:low, :low, :shut)
}

pub fn body(drawing: Drawing) -> List<Stroke> {
  (left, right, eyes) = pose(drawing)
  head: List<Stroke> = [
    arc((320, 160), (98, 60), -42, 222),
    curve([(298, 102), (320, 98), (342, 102)]),
  ]
  side: List<Stroke> = [
    oval((368, 96), (27, 27)),
    curve([(328, 138), (330, 141)]),
    curve([(362, 215), (384, 256), (372, 298), (320, 304)]),
    curve([
      (366, 292), (404, 298), (422, 312), (398, 310), (404, 324), (380, 314), (372, 326),
      (346, 303),
    ]),
  ]

  belly = arc((320, 258), (34, 32), -30, 210)
  head
    + on_both_sides(side)
    + [belly]
    + mirrored(arm(left))
    + arm(right)
    + [eye(272, eyes), eye(368, eyes)]
}

fn eye(x: F64, eyes: Eyes) -> Stroke {
  match eyes {
    :ahead => oval((x, 98), (7, 9))
    :aside => oval((x + 10.0, 96), (7, 9))
    :shut => arc((x, 94), (17, 10), 10, 170)
    :happy => arc((x, 102), (15, 13), 190, 350)
  }
}

fn arm(held: Arm) -> List<Stroke> {
  var strokes: List<Stroke> = [curve([(369, 228), held.elbow, held.hand])]
  for spread in [-48.0, 0.0, 48.0] {
    strokes.push(curve([held.hand, toward(held.hand, held.degrees + spread, (16, 16))]))
    strokes.push(oval(toward(held.hand, held.degrees + spread, (20, 20)), (4, 4)))
  }

  strokes
}

pub fn pond(drawing: Drawing) -> List<Stroke> {
  sway = F64(drawing) * 6.0 - 15.0
  pad: List<Stroke> = [
    arc((320, 312), (150, 26), -58, 75),
    curve([(359, 337), (336, 322)]),
    curve([(336, 322), (330, 338)]),
    arc((320, 312), (150, 26), 86, 238),
  ]

  ripples = on_both_sides([
    arc((320, 312), (184.0 + sway, 34), -30, 45),
    arc((320, 312), (226.0 + sway * 1.5, 42), -14, 28),
  ])

  reeds = reed(52, 130, sway) + reed(88, 185, sway * 0.7) + reed(592, 200, sway * 0.8)
  pad + ripples + reeds + dragonfly((545.0 - sway, 78.0 + sway * 0.6), drawing % 2 == 0)
}

fn reed(x: F64, top: F64, sway: F64) -> List<Stroke> {
  [
    curve([(x, 322), (x - 3.0, top + 60.0), (x + sway, top)]),
    oval((x + sway, top - 22.0), (7, 22)),
    curve([(x, 318), (x + 6.0, 270), (x + 24.0 + sway, 244)]),
  ]
}

fn dragonfly(at: Spot, has_wings_up: Bool) -> List<Stroke> {
  (x, y) = at
  lift = if has_wings_up { -30.0 } else { -16.0 }
  wings = [4.0, 26.0].map(reach => {
    curve([(x + 9.0, y), (x + reach - 10.0, y + lift), (x + reach + 8.0, y + lift), (x + 9.0, y)])
  })

  wings + [oval(at, (5, 5)), curve([(x + 5.0, y), (x + 26.0, y + 2.0), (x + 44.0, y + 8.0)])]
}
