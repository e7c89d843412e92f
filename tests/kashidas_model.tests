// Compares one kashida to a word with a slow version that shares no code with it. That version
// follows "One kashida to a word" in README.md, and rules 3 and 10 in NOTES.md. A font unit is one
// cell.

import lettering { Chain, Entry, Exit, Form, Step, Stretch }
import ../helpers { Picture, alone, chained, line_of, permitted, picture, rectangle }

type Rank = Int where 0 <= it <= 2
type Limit = Int where 0 <= it <= 24
type Spare = Int where 0 <= it <= 5

// A letter, by what comes after it. A blank has no outline and no width, and a stray has a width
// and an outline that inks nothing.
type Link = space | blank | stray | apart | forbidden | limited(Rank, Limit) | unlimited(Rank)

type Links = List<Link> where it.size <= 12

fn Link.stretch(self) -> Stretch? {
  match self {
    :limited(rank, limit) => Stretch { rank: u16(rank), limit: u32(limit) }
    :unlimited(rank) => Stretch { rank: u16(rank) }
    else => none
  }
}

fn Link.rank(self) -> Int { @stretch()?.rank else panic("the join is permitted") }

fn Link.can_take(self, cells: Int) -> Bool {
  self is :unlimited(_) or (self is :limited(_, limit) and cells <= limit)
}

fn chain_of(links: [Link]) -> Chain {
  letter = Form {
    outline: rectangle(0, 0, 32, 16) + rectangle(0, 16, 16, 32),
    width: 32,
    entry: Entry { x: 32, y: 8 },
  }

  forms = links.flat_map(link => match link {
    :space => List.filled(1, letter) + [Form { width: 32 }]
    :blank => [letter, Form { width: 0 }]
    :stray => [letter, Form { outline: [:line(9, 40)], width: 32 }]
    :apart => [letter]
    else => [Form { ..letter, exit: Exit { x: 0, y: 8, stretch: link.stretch() } }]
  })

  chained(forms + [letter], 16, 1)
}

fn plain_picture(links: [Link], added: [Int]) -> Picture {
  var outline = List<Step>(), x = 0
  for i in reverse 0..=links.size {
    if links.get(i) is some(:space | :stray) { x += 32 }
    left = x + if i < links.size { added[i] } else { 0 }
    outline.append(rectangle(x, 0, left + 32, 16) + rectangle(left, 16, left + 16, 32))
    x = left + 32
  }

  alone(outline, 16, 1)
}

fn hand_out(links: [Link], kashidas: [Int], cells: Int) -> List<Int> {
  var added = List.filled(links.size, 0)
  for _ in 0..cells {
    open = kashidas.filter(i => links[i].can_take(added[i] + 1))
    if open.min_by(i => (links[i].rank(), added[i], i)) is some(next) { added[next] += 1 }
  }

  added
}

// Returns the joins that could take another cell. Once a word's kashida is at its limit, those are
// just the ones that are preferred to it.
fn with_room(links: [Link], words: [List<Int>], added: [Int]) -> List<Int> {
  words.flat_map(word => {
    full = word.filter(i => added[i] > 0 and not links[i].can_take(added[i] + 1))
    word.filter(i => full.all(kashida => links[i].rank() < links[kashida].rank()))
  })
}

// Whether a join is lengthened while a preferred one still has room.
fn is_out_of_turn(links: [Link], words: [List<Int>], added: [Int]) -> Bool {
  with_room(links, words, added).any(j => {
    words.any(word => word.any(i => added[i] > 0 and links[j].rank() < links[i].rank()))
  })
}

fn expect_plain(links: [Link], spare: Int) {
  open = List.filled_by(links.size, i => Int(i)).filter(i => links[i].can_take(1))
  words = List.filled_by(
    links.size,
    word => open.filter(i => links[..i].count(link => link is :space) == word),
  )

  var added = hand_out(links, words.filter_map(word => word.max()), 16 * spare)
  if is_out_of_turn(links, words, added) {
    preferred = words.filter_map(word => word.min_by(i => (links[i].rank(), -i)))
    added = hand_out(links, preferred, 16 * spare)
  }

  expect words.all(word => word.count(i => added[i] > 0) <= 1)
  expect not is_out_of_turn(links, words, added)
  expect added.sum() == 16 * spare or with_room(links, words, added) == []

  chain = chain_of(links)
  width = chain.line().width + spare
  expect picture(line_of(chain.justify(width, kashidas: :one_per_word)))
    == plain_picture(links, added)
  expect picture(line_of(chain.justify(width)))
    == plain_picture(links, hand_out(links, open, 16 * spare))
}

test "any line agrees with the plain version, with the choice or without" (
  links: Links,
  spare: Spare,
) {
  expect_plain(links, spare)
}

test "every short line agrees with the plain version" {
  set_time_limit(120s)
  kinds: List<Link> = [
    :space,
    :apart,
    :limited(0, 0),
    :limited(0, 7),
    :limited(1, 7),
    :unlimited(0),
    :unlimited(2),
  ]
  expect_plain([each(kinds), each(kinds), each(kinds), each(kinds)], 1)
}
