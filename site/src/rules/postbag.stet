// The letters that come with the page, in which Hattie minds her aunt's house for the summer.
import ./grid { Cell, Placement, Turn }
import ./layout { Layout }
import ./letter { Letter, Postscript }
import ./puzzle { Puzzle }
import ./sheet { Paper }

// `reply` is the telegram that comes back once the letter has been posted.
pub data Episode {
  title: Text,
  tip: Text,
  letter: Letter,
  paper: Paper,
  solution: Layout,
  reply: Text,
  reply_from: Text = "Aunt Win",
}

pub fn Episode.puzzle(self) -> Puzzle {
  Puzzle.of(@letter, @paper, @solution) else panic("each episode's solution is tested")
}

fn at(x: Int, y: Int, width: Int, turn: Turn) -> Placement? {
  Placement { width, turn, start: Cell { x, y } }
}

pub const episodes: List<Episode> = [
  Episode {
    title: "Safely Arrived",
    tip: "Drag each postscript onto the paper so that it touches the passage in its color. Pull its tab to make it narrower or wider.",
    letter: Letter {
      greeting: "Dear Aunt Win,",
      body: "I have arrived and the house is lovely. Do enjoy your cruise.\nThere is nothing to worry about.",
      closing: "Your loving niece,",
      name: "Hattie",
      postscripts: [
        Postscript {
          text: "You did not mention that there would be a goat.",
          subject: :passage(3),
        },
        Postscript { text: "I could not find the key, so I used a window.", subject: :passage(1) },
      ],
    },
    paper: Paper { line_width: 11, top: 2, right: 1, bottom: 1, left: 3, gap: 0 },
    solution: [at(0, 9, 4, :upward), at(0, 0, 4, :upright)],
    reply: "His name is Gerald. Do not let him indoors.",
  },
  Episode {
    title: "Settling In",
    tip: "These margins are thin. Turn a postscript and run it up or down the side of the page.",
    letter: Letter {
      greeting: "Dear Aunt Win,",
      body: "Gerald and I are getting along well. I keep him outdoors, as you asked.\nThe roses are looking splendid.",
      closing: "With love,",
      name: "Hattie",
      postscripts: [
        Postscript {
          text: "He has eaten one of my shoes and is thinking about the other.",
          subject: :passage(1),
        },
        Postscript {
          text: "I feel that the pantry is very nearly outdoors.",
          subject: :passage(2),
        },
        Postscript {
          text: "At least, they were until about noon on Tuesday.",
          subject: :passage(3),
        },
      ],
    },
    paper: Paper { line_width: 10, top: 1, right: 3, bottom: 2, left: 2, gap: 0 },
    solution: [at(1, 0, 11, :downward), at(14, 3, 6, :downward), at(4, 6, 4, :upright)],
    reply: "Which roses. Not the prize roses. Hattie.",
  },
  Episode {
    title: "Tea with the Vicar",
    tip: "One of these comments on another postscript, so it has to touch that one.",
    letter: Letter {
      greeting: "Dear Aunt Win,",
      body: "The vicar came to tea. I baked a seed cake from your recipe.\nHe must have liked it, for he stayed until ten.",
      closing: "Ever yours,",
      name: "Hattie",
      postscripts: [
        Postscript {
          text: "He would like his hat back, or what is left of it.",
          subject: :passage(1),
        },
        Postscript { text: "Why is there salt in the jar that says sugar?", subject: :passage(2) },
        Postscript { text: "Gerald was standing between him and the door.", subject: :passage(3) },
        Postscript { text: "It is mostly brim.", subject: :postscript(0) },
      ],
    },
    paper: Paper { line_width: 10, top: 1, right: 2, bottom: 1, left: 2, gap: 0 },
    solution: [
      at(1, 1, 9, :downward), at(13, 3, 8, :downward), at(2, 10, 4, :upward), at(0, 0, 7, :upright),
    ],
    reply: "Salt is to confuse burglars. Never liked that hat.",
  },
  Episode {
    title: "Nothing Serious",
    tip: "Upside down, a ragged edge can slot into another like the teeth of a comb.",
    letter: Letter {
      greeting: "Dear Aunt Win,",
      body: "Gerald was a little off color, so I sent for the vet. It was nothing serious.\nMr. Finch is a very ordinary man. I hardly noticed him.",
      closing: "In haste,",
      name: "Hattie",
      postscripts: [
        Postscript { text: "The color was green. You are out of paint.", subject: :passage(1) },
        Postscript {
          text: "I may have to send for him again, just to be safe.",
          subject: :passage(2),
        },
        Postscript {
          text: "His name is Tom and he plays the cello rather badly.",
          subject: :passage(3),
        },
        Postscript {
          text: "He has gray eyes and a small scar on his left thumb.",
          subject: :passage(4),
        },
        Postscript { text: "Or is it his right? I will check.", subject: :postscript(3) },
      ],
    },
    paper: Paper { line_width: 12, top: 2, right: 3, bottom: 1, left: 2, gap: 0 },
    solution: [
      at(8, 0, 6, :upright), at(16, 3, 8, :downward), at(1, 0, 10, :downward),
      at(5, 7, 5, :upright), at(4, 7, 4, :downward),
    ],
    reply: "Goat has never been ill in his life. Invite the man to supper.",
  },
  Episode {
    title: "The Village Show",
    tip: "Start with the postscript that has the fewest places to go.",
    letter: Letter {
      greeting: "Dearest Aunt,",
      body: "I entered your marrow in the show. We came home with a first prize!\nThe judge said that she had never seen anything like it. The tent can be mended.",
      closing: "Proudly,",
      name: "Hattie",
      postscripts: [
        Postscript {
          text: "Strictly speaking, it was inside Gerald at the time.",
          subject: :passage(1),
        },
        Postscript {
          text: "It is the prize for jam. He would not let go of it.",
          subject: :passage(2),
        },
        Postscript { text: "She said this from the top of the piano.", subject: :passage(3) },
        Postscript {
          text: "Tom and I spent all evening holding up one end of it.",
          subject: :passage(4),
        },
        Postscript { text: "It took far longer than it needed to.", subject: :postscript(3) },
      ],
    },
    paper: Paper { line_width: 12, top: 2, right: 3, bottom: 0, left: 2, gap: 0 },
    solution: [
      at(13, 2, 7, :upside_down), at(16, 4, 6, :downward), at(9, 10, 5, :upside_down),
      at(0, 10, 9, :upward), at(1, 0, 7, :upright),
    ],
    reply: "Forty years I have wanted that jam prize. Keep it.",
  },
  Episode {
    title: "A Spot of Rain",
    tip: "A shape with little waste at the ends of its lines leaves more room for the rest.",
    letter: Letter {
      greeting: "Dear Aunt Win,",
      body: "We have had a spot of rain. The roof is still where you left it.\nI have moved a few things upstairs. The ducks are delighted. Please do not hurry home.",
      closing: "Damply,",
      name: "Hattie",
      postscripts: [
        Postscript {
          text: "It began on the ninth and it has not yet stopped.",
          subject: :passage(1),
        },
        Postscript { text: "I cannot say the same for the shed.", subject: :passage(2) },
        Postscript {
          text: "They are the rugs, the clock, Gerald and the vicar.",
          subject: :passage(3),
        },
        Postscript { text: "We did not have any ducks before this.", subject: :passage(4) },
        Postscript {
          text: "Tom rows over every day with bread and the news.",
          subject: :passage(5),
        },
        Postscript { text: "There is never any news. He comes anyway.", subject: :postscript(4) },
      ],
    },
    paper: Paper { line_width: 11, top: 0, right: 3, bottom: 0, left: 3, gap: 1 },
    solution: [
      at(13, 1, 13, :upside_down), at(16, 4, 10, :upside_down), at(2, 2, 7, :downward),
      at(16, 11, 3, :upside_down), at(3, 8, 11, :upright), at(0, 10, 8, :upright),
    ],
    reply: "Have seen less water on the cruise. Marry the one with the boat.",
  },
  Episode {
    title: "Your Account",
    tip: "The greeting and the signature are passages too.",
    letter: Letter {
      greeting: "Dear Mr. Finch,",
      body: "I enclose payment for eleven visits. The goat is now entirely well.\nMy aunt returns on Friday, and I shall go back to town. There is no need for you to call again.",
      closing: "Yours faithfully,",
      name: "H. Marsh",
      postscripts: [
        Postscript { text: "I mean Tom. Dear Tom. Dear, dear Tom.", subject: :passage(0) },
        Postscript {
          text: "You have forgotten to charge me for the other nineteen.",
          subject: :passage(1),
        },
        Postscript {
          text: "He was never ill. I painted him myself, the second time.",
          subject: :passage(2),
        },
        Postscript {
          text: "My train is the 4.15, if anybody wished to stop me.",
          subject: :passage(3),
        },
        Postscript { text: "There is every need.", subject: :passage(4) },
        Postscript { text: "I do mean the yours, and the faithfully.", subject: :passage(5) },
        Postscript { text: "Platform two. I will be early.", subject: :postscript(3) },
      ],
    },
    paper: Paper { line_width: 13, top: 1, right: 2, bottom: 0, left: 2, gap: 1 },
    solution: [
      at(0, 0, 14, :upright), at(13, 2, 13, :upside_down), at(0, 12, 10, :upward),
      at(16, 3, 9, :downward), at(3, 9, 6, :upright), at(8, 12, 6, :upside_down),
      at(14, 5, 8, :upside_down),
    ],
    reply: "I know. The paint was still wet. Do not get on that train.",
    reply_from: "Tom",
  },
  Episode {
    title: "No News",
    tip: "Eight afterthoughts and one sheet. Use everything that you know.",
    letter: Letter {
      greeting: "Dear Aunt Win,",
      body: "Thank you for having me. It was a quiet summer and I have no news.\nI missed my train. I shall be staying in the village for a while. Are you free on the first of May? Gerald sends his regards.",
      closing: "All my love,",
      name: "Hattie",
      postscripts: [
        Postscript {
          text: "I am sorry about the roses, the shed and the stairs.",
          subject: :passage(1),
        },
        Postscript { text: "Well, there is one small thing.", subject: :passage(2) },
        Postscript { text: "Tom asked me, and I said yes!", subject: :postscript(1) },
        Postscript {
          text: "There was a goat on the line. I cannot think who put him there.",
          subject: :passage(3),
        },
        Postscript { text: "For fifty or sixty years, we hope.", subject: :passage(4) },
        Postscript {
          text: "The vicar will do it if he may keep his hat on.",
          subject: :passage(5),
        },
        Postscript {
          text: "He has also eaten the ring. Tom says to be patient.",
          subject: :passage(6),
        },
        Postscript {
          text: "I will be Hattie Finch. I have been practicing.",
          subject: :passage(7),
        },
      ],
    },
    paper: Paper { line_width: 14, top: 2, right: 2, bottom: 2, left: 3, gap: 0 },
    solution: [
      at(15, 2, 7, :upside_down), at(2, 1, 4, :downward), at(3, 0, 7, :upright),
      at(2, 5, 8, :downward), at(17, 12, 9, :upward), at(3, 12, 5, :upward),
      at(12, 10, 7, :upside_down), at(15, 12, 9, :upside_down),
    ],
    reply: "I put him there. Will bring a spare hat. Love, Win.",
  },
]
