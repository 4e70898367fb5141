// The yards that have a bay to back into.
import ../level { Level, bowl, lump }
import ../yard { Yard }

pub const levels: List<Level> = [
  Level {
    id: "after-me",
    title: "After Me",
    story: "For once in my life I went first. It turns out that I have no sense of direction.",
    tip: "Ride past the bay and let go. Then push the front wheel backward, and the back one swings the other way.",
    glaze_hue: 10,
    par_meters: 19,
    yard: Yard {
      allows_reversing: true,
      entrance: 510.0,
      gate: 300.0,
      lumps: [lump(:back, 400, 716), lump(:front, 520, 406), lump(:back, 346, 289)],
      bowls: [
        bowl(310, 735, 32), bowl(300, 660, 28), bowl(490, 735, 32), bowl(495, 660, 28),
        bowl(170, 330, 40), bowl(670, 520, 42), bowl(610, 90, 30), bowl(160, 130, 30),
      ],
    },
    route: [
      :straight(190), :left(185, 120), :turn_back(195), :right(230, 40), :straight(255),
      :turn_back(160), :left(150, 30), :straight(140), :right(170, 140), :straight(290),
    ],
  },
  Level {
    id: "long-way-back",
    title: "The Long Way Back",
    story: "Two riders, both looking over their shoulders, and both of them at me.",
    tip: "Back the tandem into the top bay. If it wanders, pull forward and have another go.",
    glaze_hue: 175,
    par_meters: 23,
    yard: Yard {
      rig: :tandem,
      allows_reversing: true,
      entrance: 300.0,
      gate: 520.0,
      lumps: [
        lump(:back, 381, 75), lump(:back, 442, 346), lump(:front, 308, 638), lump(:back, 362, 605),
      ],
      bowls: [
        bowl(290, 68, 32), bowl(285, 145, 28), bowl(475, 68, 32), bowl(490, 145, 28),
        bowl(670, 200, 44), bowl(130, 480, 38), bowl(120, 690, 30), bowl(520, 520, 28),
      ],
    },
    route: [
      :straight(150), :right(315, 100), :turn_back(170), :left(335, 45), :straight(285),
      :turn_back(215), :right(170, 45), :straight(70), :left(195, 162), :straight(290),
    ],
  },
  Level {
    id: "last-delivery",
    title: "The Last Delivery",
    story: "The front wheel pushes me, I push the trailer, and the trailer does as it likes.",
    tip: "Line up before you reverse into the bay, and make small corrections early.",
    glaze_hue: 245,
    par_meters: 21,
    yard: Yard {
      rig: :bicycle_and_trailer,
      allows_reversing: true,
      entrance: 520.0,
      gate: 140.0,
      lumps: [
        lump(:trailer, 403, 719), lump(:front, 640, 350), lump(:front, 368, 187),
        lump(:trailer, 440, 201),
      ],
      bowls: [
        bowl(305, 735, 32), bowl(310, 660, 26), bowl(495, 735, 32), bowl(520, 660, 26),
        bowl(480, 290, 32), bowl(180, 330, 44), bowl(690, 580, 38), bowl(150, 130, 30),
      ],
    },
    route: [
      :straight(210), :left(180, 110), :straight(150), :turn_back(165), :right(255, 95),
      :straight(60), :turn_back(145), :left(120, 55), :straight(100), :right(170, 135),
      :straight(230),
    ],
  },
]
