// Fits a quarrel to the sheet: breaks and sizes the boasts, and shares out the room that's left
// between the lobes so that each river has half the water.
import ./alphabet { Word, spell }
import ./bragging { Quarrel }
import ./course { Course, Lobe, Round, Swell, first_lobe_top, last_lobe_bottom, middle, push }
import ./crescendo { Height }
import ./geometry { mix, whole }
import ./plot { Ink }
import ./sign { Sign, block_height, least_stretch, line_width, most_stretch, overhang }

// What each boast's capitals would be, in millimetres, if the words were short.
const wished_heights = [12.0, 14.5, 17.0, 20.0, 23.5, 27.5, 31.0, 35.0]

// The water that a lobe needs above and below its lettering, together.
const lobe_padding = 21.0

// How far each boast's accents and tails may reach into that water. The first two never reach
// further, and the rest get less since the swell is stronger there.
const free_overhangs = [4.5, 4.5, 3.0, 3.0, 3.0, 3.0, 3.0, 3.0]

// Flourishes may come nearer to the boundary than that.
const flourish_margin = 7.0

const cries_room = 56.0

const name_height = 8.5
const two_line_name_height = 6.0
const least_name_height = 5.0

// The ink is that of the shop whose option is to blame.
pub type Refusal = name_too_long(Ink) | goods_too_long(Ink)

pub fn Refusal.message(self) -> Text {
  match self {
    :name_too_long(ink) => "the {ink.name} shop's name is too long to paint readably"
    :goods_too_long(ink) => "what the {ink.name} shop sells is too long to paint readably"
  }
}

pub data Layout { course: Course, names: List<Sign>, boasts: List<Sign> }

// Where a sign may go: from `back` to `front`, as distances past the middle in the way that it
// shoves.
data Slot { ink: Ink, back: F64, front: F64, free_overhang: F64 }

fn boast_slot(index: Int) -> Slot {
  free_overhang = free_overhangs[index]
  if Round.all.get(index) is some(round) {
    return Slot {
      ink: round.ink,
      back: 13.0 - round.root,
      front: round.eddy_start() - 10.0,
      free_overhang,
    }
  }

  Slot { ink: Ink.all[index % 2], back: -127.0, front: -24.0, free_overhang }
}

// Whether some lines, from the top down, have exactly these words in this order.
spec fn read_as(lines: [List<Word>], words: [Word]) -> Bool {
  (lines.size == 1 and identical(lines[0], words))
    or (lines.size == 2 and identical(lines[0] + lines[1], words))
}

// Words that have been broken into lines, and the tallest capitals with which those fit their slot.
// In capital heights, the lines take `height`, with `accent` above them and `tail` below.
data Block {
  slot: Slot,
  lines: List<List<Word>>,
  tallest: F64,
  height: F64,
  accent: F64,
  tail: F64,
}

fn Block.of(slot: Slot, take lines: List<List<Word>>) -> Block {
  widest = lines.map(words => line_width(words)).max() else panic("a block has lines")
  tallest = (slot.front - slot.back) / (widest * least_stretch)
  height = block_height(lines)
  (accent, tail) = (overhang(lines[0]).0, overhang(lines[lines.size - 1]).1)
  Block { slot, lines, tallest, height, accent, tail }
}

// The extra room that big letters need above for their accents, and below for their tails.
fn Block.margins(self, cap_height: F64) -> (F64, F64) {
  free = @slot.free_overhang
  (max(@accent * cap_height - free, 0.0), max(@tail * cap_height - free, 0.0))
}

// The words on one line, and if there are several, on two that are as even as can be.
fn blocks(slot: Slot, words: [Word]) -> List<Block> {
  claim result.size >= 1
  claim every block in result { block.slot.ink == slot.ink and read_as(block.lines, words) }

  var found: List<Block> = [Block.of(slot, [copy words])]
  if words.size >= 2 {
    half = (line_width(words) - sign.word_gap) / 2.0  // The break takes the place of one gap.
    var split = 1, width = line_width(words[..1])
    while split + 1 < words.size {
      next = line_width(words[split..split + 1]) + sign.word_gap
      if width + next / 2.0 > half { break }
      (split, width) = (split + 1, width + next)
    }

    found.push(Block.of(slot, [copy words[..split], copy words[split..]]))
  }

  found
}

fn Block.sign(self, cap_height: F64, middle_y: F64, room: F64) -> Sign {
  back = middle + push(@slot.ink) * @slot.back
  front = middle + push(@slot.ink) * @slot.front
  (above, below) = @margins(cap_height)
  Sign {
    ink: @slot.ink,
    lines: @lines,
    cap_height,
    stretch: min(least_stretch * @tallest / cap_height, most_stretch),
    left: min(back, front),
    right: max(back, front),
    middle_y: middle_y + (above - below) / 2.0,
    headroom: max(room - above - @height * cap_height, 0.0),  // A swash allows for tails itself.
  }
}

fn name_sign(ink: Ink, name: Str) -> Sign {
  claim if succeeds { result.ink == ink and read_as(result.lines, spell(name)) }

  options =
    blocks(Slot { ink, back: -114.0, front: -14.0, free_overhang: free_overhangs[0] }, spell(name))
  block = options.first_where(option => option.tallest >= 0.85 * name_height)
    else options[options.size - 1]
  cap_height =
    min(block.tallest, if block.lines.size == 1 { name_height } else { two_line_name_height })
  if cap_height < least_name_height { fail Refusal.name_too_long(ink) }
  block.sign(cap_height, course.source_y + 12.5, 0.0)
}

// The ways that each boast can be broken into lines.
fn boast_options(boasts: [Text]) -> List<List<Block>> {
  claim if succeeds {
    every i in 0..boasts.size { spell(boasts[i]) succeeds }
  }

  claim if succeeds {
    result.size == boasts.size and every i, ways in result {
      every block in ways {
        (block.slot.ink == :black) == (i % 2 == 0) and read_as(block.lines, spell(boasts[i]))
      }
    }
  }

  var options = List<List<Block>>()
  for i, boast in boasts {
    found = blocks(boast_slot(i), spell(boast))

    // The cries have room for just one line.
    options.push(if i < Round.all.size { found } else { [found[0]] })
  }

  options
}

// Whether a height is a tenth more than the one before, less a little for rounding.
spec fn outgrows(height: F64, before: F64) -> Bool { height > 1.099 * before }

// One way to set all the boasts. Each takes the block at its index in `choices`.
type Draft { choices: List<Int>, cap_heights: List<F64>, lobe_heights: List<F64> }
  claim every height in @cap_heights { height >= 6.5 }
  claim every i in 1..@cap_heights.size { outgrows(@cap_heights[i], @cap_heights[i - 1]) }

fn Draft.spare(self) -> F64 { last_lobe_bottom - first_lobe_top - @lobe_heights.sum() }

fn Draft.of(options: [List<Block>], choices: [Int], wished: [F64]) -> Draft? {
  limits: List<Height> = List.filled_by(options.size, i => {
    whole(10.0 * min(options[i][choices[i]].tallest, wished[i]))
  })

  cap_heights = (try crescendo.heights(limits)).map(height => F64(height) / 10.0)
  lobe_heights = Round.all.map(round => {
    i = Int(round)
    block = options[i][choices[i]]
    (above, below) = block.margins(cap_heights[i])
    lettering = above + block.height * cap_heights[i] + below
    max(lettering + lobe_padding, round.least_height())
  })

  draft = Draft { choices, cap_heights, lobe_heights }
  if draft.spare() >= 0.0 { draft } else { none }
}

// Every draft that fits the sheet, with the boldest lettering first.
fn drafts(options: [List<Block>]) -> List<Draft> {
  var combinations: List<List<Int>> = [[]]
  for choices in options {
    combinations = combinations.flat_map(start => List.filled_by(choices.size, i => start + [i]))
  }

  var found = List<Draft>()
  for percent in 50..=110 by 2 {
    wished = wished_heights.map(height => F64(percent) / 100.0 * height)
    found += combinations.filter_map(choices => Draft.of(options, choices, wished))
  }

  // Boasts that all need two lines may fit only if they grow as slowly as the rules allow. The
  // extra half is rounded away, and only keeps a height from being rounded down to the one below.
  least = List.filled_by(options.size, i => (F64(crescendo.least_height(i)) + 0.5) / 10.0)
  modest = combinations.filter_map(choices => Draft.of(options, choices, least))
  found.sorted_by(draft => -draft.cap_heights.sum(height => height.ln())) + modest
}

// The course in which black's lobes get `share` of the spare room, and brown's the rest.
fn Draft.course(self, swell: Swell, share: F64) -> Course {
  var lobes = List<Lobe>(), top = first_lobe_top
  for round in Round.all {
    extra = @spare() * (if round.ink == :black { share } else { 1.0 - share }) / 3.0
    bottom = top + @lobe_heights[Int(round)] + extra
    lobes.push(Lobe { round, top, bottom })
    top = bottom
  }

  Course.of(lobes, swell)
}

fn black_surplus(river: Course) -> F64 { river.water(:black) - river.water(:brown) }

// Returns none if there's too little spare room to even things out.
fn Draft.fair_course(self, swell: Swell) -> Course? {
  if black_surplus(@course(swell, 0.0)) > 0.0 or black_surplus(@course(swell, 1.0)) < 0.0 {
    return none
  }

  var low = 0.0, high = 1.0
  for _ in 0..20 {
    share = mix(low, high, 0.5)
    if black_surplus(@course(swell, share)) < 0.0 { low = share } else { high = share }
  }

  @course(swell, low)
}

fn Draft.signs(self, options: [List<Block>], river: Course) -> List<Sign> {
  claim result.size == options.size
  claim every i, boast in result {
    any block in options[i] {
      boast.ink == block.slot.ink and identical(boast.lines, block.lines)
    }
  }

  claim every i, boast in result {
    i < @cap_heights.size and identical(boast.cap_height, @cap_heights[i])
  }

  var boasts = List<Sign>()
  for i, ways in options {
    (middle_y, room) = if river.lobes.get(i) is some(lobe) {
      (lobe.middle_y(), lobe.bottom - lobe.top - 2.0 * flourish_margin)
    } else {
      (course.cries_y, cries_room)
    }

    boasts.push(ways[@choices[i]].sign(@cap_heights[i], middle_y, room))
  }

  // A boast wouldn't look bigger if the one before it had wider letters.
  for i in reverse 1..boasts.size {
    limit = boasts[i].stretch * boasts[i].cap_height / boasts[i - 1].cap_height / 1.03
    boasts[i - 1].stretch = min(boasts[i - 1].stretch, limit)
  }

  boasts
}

// The index of the boast to blame when they don't all fit. It has the user's words in it, so it's
// from the script, or is one of the first two, which have the goods.
fn most_cramped(quarrel: Quarrel, options: [List<Block>]) -> Int {
  suspects =
    List.filled_by(options.size, i => i).filter(i => i < 2 or quarrel.line_for_boast(i) is not none)
  culprit = suspects.min_by(i => {
    tallest = options[i][options[i].size - 1].tallest
    fits_alone = whole(10.0 * tallest) >= crescendo.least_height(i)
    (fits_alone, tallest / 1.1.powi(i))
  })

  culprit else panic("there are boasts")
}

pub fn Layout.of(quarrel: Quarrel, swell: Swell) -> Layout {
  // Every name and boast has a sign in its own ink, with all of its words in order.
  claim if succeeds {
    result.names.size == 2
      and result.names[0].ink == :black
      and read_as(result.names[0].lines, spell(quarrel.black.name))
      and result.names[1].ink == :brown
      and read_as(result.names[1].lines, spell(quarrel.brown.name))
  }

  claim if succeeds {
    result.boasts.size == quarrel.boasts.size and every i, boast in result.boasts {
      (boast.ink == :black) == (i % 2 == 0) and read_as(boast.lines, spell(quarrel.boasts[i]))
    }
  }

  // No boast is too small to read, and each is taller than the last.
  claim if succeeds {
    every boast in result.boasts { boast.cap_height >= 6.5 }
  }

  claim if succeeds {
    every i in 1..result.boasts.size {
      outgrows(result.boasts[i].cap_height, result.boasts[i - 1].cap_height)
    }
  }

  names = Ink.all.map(ink => name_sign(ink, quarrel.shop(ink).name))
  options = boast_options(quarrel.boasts)
  for draft in drafts(options) {
    river = draft.fair_course(swell) else continue
    return Layout { course: river, names, boasts: draft.signs(options, river) }
  }

  culprit = most_cramped(quarrel, options)
  if quarrel.line_for_boast(culprit) is some(line) { fail line.too_long() }
  fail Refusal.goods_too_long(quarrel.shop(Ink.all[culprit]).goods_from)
}
