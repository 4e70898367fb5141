// The yards that have a bay to back into. Reversing magnifies a hand's error almost threefold for
// each frame length, and more for a trailer. So each route swings close to its bay, and backs in
// from there.
import ../level { Level, bowl, lump }
import ../yard { Yard }

pub const levels: List<Level> = [
  Level {
    id: "after-me",
    title: "After Me",
    story: "For once in my life I went first. It turns out that I have no sense of direction.",
    tip: "Ride past the bay and let go. Then push the front wheel backward, and the back one swings the other way.",
    glaze_hue: 10,
    par_meters: 19,
    yard: Yard {
      allows_reversing: true,
      entrance: 510.0,
      gate: 300.0,
      lumps: [lump(:back, 400, 716), lump(:back, 346, 289), lump(:front, 470, 175)],
      bowls: [
        bowl(310, 735, 32), bowl(300, 670, 28), bowl(490, 735, 32), bowl(495, 670, 28),
        bowl(170, 330, 40), bowl(670, 520, 42), bowl(610, 90, 30), bowl(160, 130, 30),
      ],
    },
    route: [
      :right(120, 49), :straight(80), :left(125, 134), :straight(80), :turn_back(200),
      :right(215, 19), :straight(135), :turn_back(146), :left(125, 37), :straight(135),
      :right(165, 140), :straight(290),
    ],
  },
  Level {
    id: "long-way-back",
    title: "The Long Way Back",
    story: "Two riders, both looking over their shoulders, and both of them at me.",
    tip: "Back the tandem into the top bay. If it wanders, pull forward and have another go.",
    glaze_hue: 175,
    par_meters: 23,
    yard: Yard {
      rig: :tandem,
      allows_reversing: true,
      entrance: 300.0,
      gate: 520.0,
      lumps: [
        lump(:back, 381, 75), lump(:back, 316, 520), lump(:front, 308, 638), lump(:back, 362, 605),
      ],
      bowls: [
        bowl(290, 68, 32), bowl(285, 145, 28), bowl(475, 68, 32), bowl(490, 145, 28),
        bowl(670, 200, 44), bowl(130, 480, 38), bowl(120, 690, 30), bowl(520, 520, 28),
      ],
    },
    route: [
      :left(195, 21), :straight(70), :right(200, 112), :straight(65), :turn_back(160),
      :left(330, 25), :straight(250), :turn_back(214), :right(155, 40), :straight(105),
      :left(215, 167), :straight(235),
    ],
  },
  Level {
    id: "last-delivery",
    title: "The Last Delivery",
    story: "The front wheel pushes me, I push the trailer, and the trailer does as it likes.",
    tip: "A trailer magnifies every wobble. Swing close past the bay, so that there isn’t far to reverse.",
    glaze_hue: 245,
    par_meters: 21,
    yard: Yard {
      rig: :bicycle_and_trailer,
      allows_reversing: true,
      entrance: 520.0,
      gate: 140.0,
      lumps: [
        lump(:trailer, 450, 595), lump(:front, 595, 457), lump(:front, 368, 187),
        lump(:trailer, 440, 201),
      ],
      bowls: [
        bowl(370, 595, 26), bowl(384, 657, 30), bowl(446, 685, 32), bowl(511, 661, 30),
        bowl(535, 605, 26), bowl(480, 290, 32), bowl(180, 330, 44), bowl(690, 580, 38),
        bowl(150, 130, 30),
      ],
    },
    route: [
      :right(135, 14), :straight(185), :left(115, 119), :straight(55), :right(180, 42),
      :turn_back(141), :right(205, 67), :turn_back(153), :left(75, 83), :straight(80),
      :right(130, 155), :straight(275),
    ],
  },
]
