// The yards for a plain bicycle.
import ../level { Level, bowl, lump }
import ../yard { Yard }

pub const levels: List<Level> = [
  Level {
    id: "first-corner",
    title: "The First Corner",
    story: "I have followed the front wheel all my life, and not once have I gone where it went.",
    tip: "Lead the front wheel around the outside of each red lump, and the back wheel will cut across it.",
    glaze_hue: 225,
    par_meters: 11,
    yard: Yard {
      entrance: 620.0,
      gate: 140.0,
      lumps: [lump(:back, 364, 542), lump(:back, 496, 191)],
      bowls: [
        bowl(255, 465, 42), bowl(180, 400, 28), bowl(590, 290, 38), bowl(660, 350, 26),
        bowl(580, 620, 46), bowl(665, 570, 28), bowl(200, 170, 34), bowl(130, 215, 24),
      ],
    },
    route: [:straight(150), :left(110, 90), :straight(260), :right(110, 90), :straight(270)],
  },
  Level {
    id: "swing-wide",
    title: "Swing Wide",
    story: "The front wheel clears a bowl and thinks no more about it. I’m the one who hears the crunch.",
    tip: "Give the end of each row more room than the front wheel needs.",
    glaze_hue: 165,
    par_meters: 21,
    yard: Yard {
      entrance: 140.0,
      gate: 660.0,
      lumps: [
        lump(:back, 641, 232), lump(:back, 595, 360), lump(:back, 203, 476), lump(:back, 247, 596),
      ],
      bowls: [
        bowl(535, 262, 38), bowl(450, 258, 30), bowl(375, 255, 28), bowl(300, 250, 32),
        bowl(220, 248, 28), bowl(145, 250, 30), bowl(72, 255, 26), bowl(315, 505, 38),
        bowl(400, 520, 30), bowl(475, 530, 28), bowl(550, 535, 32), bowl(630, 535, 28),
        bowl(710, 530, 34),
      ],
    },
    route: [:straight(400), :right(140, 190), :straight(220), :left(140, 190), :straight(505)],
  },
  Level {
    id: "yours-and-mine",
    title: "Yours and Mine",
    story: "It wanted some clay of its own, so we came to an arrangement.",
    tip: "Blue lumps are for the front wheel, and red ones are for the back.",
    glaze_hue: 260,
    par_meters: 15,
    yard: Yard {
      entrance: 660.0,
      gate: 540.0,
      lumps: [
        lump(:back, 236, 576), lump(:front, 381, 100), lump(:back, 495, 188),
        lump(:front, 609, 531),
      ],
      bowls: [
        bowl(400, 270, 46), bowl(392, 370, 32), bowl(410, 460, 36), bowl(400, 560, 34),
        bowl(440, 650, 30), bowl(150, 480, 32), bowl(140, 160, 40), bowl(680, 380, 34),
        bowl(660, 140, 30),
      ],
    },
    route: [
      :straight(20), :left(110, 95), :straight(280), :right(150, 190), :straight(160),
      :left(110, 95), :straight(140),
    ],
  },
  Level {
    id: "inner-circle",
    title: "The Inner Circle",
    story: "When we go round in circles, mine are smaller. I like to think that it’s wisdom.",
    tip: "Loop the loop. The tighter the turn, the further inside the back wheel runs.",
    glaze_hue: 25,
    par_meters: 18,
    yard: Yard {
      entrance: 540.0,
      gate: 365.0,
      lumps: [
        lump(:back, 536, 557), lump(:front, 450, 178), lump(:back, 434, 228),
        lump(:front, 321, 347), lump(:back, 401, 382),
      ],
      bowls: [
        bowl(460, 315, 40), bowl(400, 540, 32), bowl(180, 300, 42), bowl(220, 140, 30),
        bowl(690, 180, 36), bowl(690, 620, 40), bowl(160, 690, 26),
      ],
    },
    route: [
      :right(160, 35), :straight(100), :left(170, 125), :straight(170), :left(140, 270),
      :left(260, 20), :straight(270),
    ],
  },
]
