// The switches of a made-up social app, which the page starts with. Stories is released to numbers
// 1 to 50, but two links down, Media pipeline is being rolled out from the other end.
import ./board { Board }
import ./switch { Id, Link, Range, Switch }

const stories = 1
const new_camera = 2
const media_pipeline = 3
const ranked_feed = 4
const data_saver = 5
const holdout = 6
const story_replies = 7
const story_ads = 8
const status_notes = 9
const classic_camera = 10
const retro_filters = 11
const live_video = 12

fn needs(target: Id) -> Link { Link { target, must_be: :on } }

fn excludes(target: Id) -> Link { Link { target, must_be: :off } }

const switches: List<Switch> = [
  Switch {
    id: stories,
    name: "Stories",
    note: "Photos and clips that vanish after a day.",
    range: Range { low: 1, high: 50 },
    audience: [:ios, :android],
    links: [needs(new_camera), needs(ranked_feed), excludes(data_saver)],
  },
  Switch {
    id: new_camera,
    name: "New camera",
    note: "The rebuilt full-screen camera.",
    audience: [:v8, :v9],
    links: [needs(media_pipeline)],
  },
  Switch {
    id: media_pipeline,
    name: "Media pipeline",
    note: "New upload servers, rolled out from number 100 down.",
    range: Range { low: 36, high: 100 },
  },
  Switch {
    id: ranked_feed,
    name: "Ranked feed",
    note: "Orders the feed by interest.",
    range: Range { low: 1, high: 90 },
    links: [excludes(holdout)],
  },
  Switch {
    id: data_saver,
    name: "Data saver",
    note: "Lighter media where data is costly.",
    audience: [:android, :brazil, :india, :nigeria],
  },
  Switch {
    id: holdout,
    name: "Holdout",
    note: "A control group that keeps the old feed.",
    range: Range { low: 46, high: 55 },
  },
  Switch {
    id: story_replies,
    name: "Story replies",
    note: "Answer a story with a message.",
    audience: [:v9],
    links: [needs(stories)],
  },
  Switch {
    id: story_ads,
    name: "Story ads",
    note: "An ad after every fifth story.",
    range: Range { low: 1, high: 40 },
    audience: [:free],
    links: [needs(stories)],
  },
  Switch {
    id: status_notes,
    name: "Status notes",
    note: "The text status that Stories replaces.",
    links: [excludes(stories)],
  },
  Switch {
    id: classic_camera,
    name: "Classic camera",
    note: "For phones without the new camera.",
    audience: [:ios, :android],
    links: [excludes(new_camera)],
  },
  Switch {
    id: retro_filters,
    name: "Retro filters",
    note: "A paid perk, not yet ported to the new camera.",
    audience: [:plus, :creator],
    links: [needs(classic_camera)],
  },
  Switch {
    id: live_video,
    name: "Live video",
    note: "Broadcast to followers.",
    range: Range { low: 21, high: 80 },
    audience: [:plus, :creator],
    links: [needs(media_pipeline), excludes(data_saver)],
  },
]

pub const example: Board = Board.of(switches) catch _ { panic("the example has no loop") }
