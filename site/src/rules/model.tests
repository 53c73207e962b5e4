// A slow, plain storm, to compare the real one with. It knows nothing of strips: each column is a
// stack of blocks, and a drop falls a centimeter at a time. It calls none of the rules' code and
// has its own numbers, so keep it that way.
import random
import ./incidents { Cause, Event, incidents_of }
import ./markets { Market }
import ./rig { Dial, Rig, Setting }
import ./samples { any_street, first_setting, first_stall, rig_of, weathered }
import ./solid { Part, Slope }
import ./street { Stall, Street }

// One column's piece of something. Water runs `speed` cm a tick toward the side that's `downhill`.
data Block { part: Part, top: Int, depth: Int, downhill: Int = 1, speed: Int = 10 }

// `left_at` is the tick in which it dripped off its source.
data Bead { column: Int, height: Int, run: Int = 0, source: Part? = none, left_at: Int = 0 }
data Splash { tick: Int, stall: Int, column: Int, source: Part?, left_at: Int }

data Pitch {
  caught: Int = 0,
  water: Int = 0,
  released_at: Int? = none,
  length: Int = 0,
  began_at: Int? = none,
  stopped_at: Int? = none,
  obstacle: Part? = none,
}

data Model {
  street: Street,
  settings: List<Setting>,
  pitches: List<Pitch>,
  stacks: Map<Int, List<Block>> = Map(),
  beads: List<Bead> = [],
  splashes: List<Splash> = [],
  tick: Int = 0,
}

fn Model.put(edit self, column: Int, block: Block) { @stacks.get_or_insert(column, []).push(block) }

fn Model.block_of(self, part: Part, column: Int) -> Block? {
  @stacks[column].first_where(block => block.part == part)
}

fn Model.build(edit self) {
  for column in -40..180 { @put(column, Block { part: :road, top: 0, depth: 6 }) }
  for i, stall in copy @street.stalls {
    for column in stall.left..=stall.right {
      @put(column, Block { part: :goods(i), top: 100, depth: 100 })
    }

    for side in -1..=1 {
      @put(@settings[i].bucket_column + side, Block {
        part: :bucket(i),
        top: @settings[i].bucket_height,
        depth: 30,
      })
    }

    @let_out(i)
  }

  for i, fixture in copy @street.fixtures {
    var top = fixture.left_top
    downhill = if fixture.slope > 0 { -1 } else { 1 }
    for column in fixture.left..=fixture.right {
      @put(column, Block { part: :fixture(i), top, depth: fixture.depth, downhill })
      top += fixture.slope
    }
  }
}

// Of two things that an awning touches at once, the one with the lower rank is named.
fn rank(part: Part) -> (Int, Int) {
  match part {
    :awning(i) => (0, i)
    :bucket(i) => (1, i)
    :goods(i) => (2, i)
    :fixture(i) => (3, i)
    :road => (4, 0)
  }
}

fn Model.let_out(edit self, i: Int) {
  (setting, length) = (@settings[i], @pitches[i].length)
  outward = if @street.stalls[i].opens == :right { 1 } else { -1 }
  column = @street.stalls[i].post + outward * length
  top = setting.height + setting.slope * length
  touched = @stacks[column].filter(it => min(it.top, top) > max(it.top - it.depth, top - 6))
  if touched.map(it => it.part).min_by(rank) is some(obstacle) {
    @pitches[i].obstacle = obstacle
    @pitches[i].stopped_at = @tick
    return
  }

  downhill = if setting.slope > 0 { -outward } else { outward }
  speed = [2, 3, 4, 6, 8, 10][setting.slope.abs()]
  @put(column, Block { part: :awning(i), top, depth: 6, downhill, speed })
  @pitches[i].length += 1
  if length == 1 { @pitches[i].began_at = @tick }
  if length + 1 == setting.reach { @pitches[i].stopped_at = @tick }
}

fn Model.fall(edit self, bead: Bead) {
  for fallen in 0..=12 {
    if @stacks[bead.column].find_where(it => it.top == bead.height - fallen) is some(at) {
      @land(bead, copy @stacks[bead.column][at])
      return
    }
  }

  @beads.push(Bead { ..bead, height: bead.height - 12 })
}

fn Model.land(edit self, bead: Bead, block: Block) {
  match block.part {
    :road => {}
    :goods(stall) => @splashes.push(Splash {
      tick: @tick,
      stall,
      column: bead.column,
      source: bead.source,
      left_at: bead.left_at,
    })
    :bucket(i) => {
      edit pitch = @pitches[i]
      pitch.caught += 1
      pitch.water += 1
      if pitch.released_at is none and pitch.water >= @street.stalls[i].mark {
        pitch.released_at = @tick
      }
    }
    else => @beads.push(@ran(bead, block))
  }
}

fn Model.ran(self, bead: Bead, block: Block) -> Bead {
  (run, source, column) = (bead.run + block.speed, some(block.part), bead.column + block.downhill)
  if run < 10 {
    return Bead { column: bead.column, height: block.top, run, source }
  }

  match @block_of(block.part, column) {
    some(next) => Bead { column, height: next.top, run: run - 10, source }
    none => Bead { column: bead.column, height: block.top - block.depth, source, left_at: @tick }
  }
}

fn Model.step(edit self) {
  @tick += 1
  for bead in replace(edit @beads, []) { @fall(bead) }
  for i, setting in copy @settings {
    if @pitches[i].released_at is none { continue }
    for _ in 0..(@pitches[i].water + 7) / 8 {
      @pitches[i].water -= 1
      @beads.push(Bead {
        column: setting.bucket_column,
        height: setting.bucket_height - 30,
        source: :bucket(i),
      })
    }

    if @tick % 2 == 0 and @pitches[i].stopped_at is none { @let_out(i) }
  }

  for column in 0..140 {
    is_raining = (column + 1) * @street.pace <= @tick <= 140 * @street.pace + 80
    if is_raining and @tick % 16 == column * (31 * column + 17) % 97 % 16 {
      highest = @stacks[column].map(it => it.top).max() else panic("the road is everywhere")
      @beads.push(Bead { column, height: if highest > 564 { highest } else { 564 } })
    }
  }
}

fn modeled(street: Street, settings: List<Setting>) -> Model {
  var model = Model { street, settings, pitches: settings.map(_ => Pitch {}) }
  model.build()
  while model.tick < 140 * street.pace + 80
      or not model.beads.is_empty()
      or model.pitches.any(it => it.released_at is not none and it.stopped_at is none) {
    model.step()
  }

  model
}

fn Model.cause(self, splash: Splash) -> Cause {
  if splash.source is some(source) {
    block = @block_of(source, splash.column) else panic("runoff falls straight from its source")
    went_further = @block_of(source, splash.column + block.downhill) is not none
    :awning(i) = source else return :runoff(source)

    // In each tick the water moves before the canvas does.
    had_begun = @pitches[i].began_at is some(tick) and tick < splash.left_at
    return if had_begun and went_further { :spill(i) } else { :runoff(source) }
  }

  if @block_of(:awning(splash.stall), splash.column) is not none { return :late(splash.stall) }
  if @pitches[splash.stall].released_at is none { return :unfilled }
  for i in 0..@pitches.size {
    if @block_of(:awning(i), splash.column) is not none { return :late(i) }
  }

  :gap
}

// An incident, and the column that it's marked in.
data Told { tick: Int, stall: Int, event: Event, column: Int }

fn Model.report(self) -> List<Told> {
  var told = List<Told>()
  for stall, pitch in @pitches {
    post = @street.stalls[stall].post
    if pitch.released_at is some(tick) {
      told.push(Told { tick, stall, event: :released, column: post })
    }

    (some(obstacle), some(tick)) = (pitch.obstacle, pitch.stopped_at) else continue
    column =
      post + (pitch.length - 1) * (if @street.stalls[stall].opens == :right { 1 } else { -1 })
    if obstacle is :awning(other) and @pitches[other].obstacle == Part.awning(stall) {
      if stall < other and @pitches[other].stopped_at is some(other_tick) {
        when = if other_tick > tick { other_tick } else { tick }
        told.push(Told { tick: when, stall, event: :blocked_each_other(other), column })
      }
    } else {
      told.push(Told { tick, stall, event: :blocked(obstacle), column })
    }
  }

  blames = @splashes.map(splash => (splash.stall, @cause(splash)))
  for at, splash in @splashes {
    if blames.find(blames[at]) != at { continue }
    event = Event.soaked(blames[at].1, blames.count(blame => blame == blames[at]))
    told.push(Told { tick: splash.tick, stall: splash.stall, event, column: splash.column })
  }

  told
}

fn expect_agreement(rig: Rig) {
  (storm, model) = (weathered(rig), modeled(rig.street, rig.settings))
  for i, bucket in storm.buckets {
    awning = storm.awnings[i]
    expect (Pitch { ..model.pitches[i], began_at: none }) == Pitch {
      caught: bucket.caught,
      water: bucket.water(),
      released_at: bucket.released_at,
      length: awning.length,
      stopped_at: awning.stop?.tick,
      obstacle: awning.stop?.obstacle,
    }
  }

  expect storm.tick == model.tick
  expect model.splashes.map(it => (it.tick, it.stall, it.column, it.source))
    == storm.hits.map(it => (it.tick, it.stall, it.column, it.source))

  told = incidents_of(storm)
    .map(it => Told { tick: it.tick, stall: it.stall, event: it.event, column: it.spot.column })
  expect told == model.report().sorted_by(it => it.tick)

  // Whatever the model says, no awning is said to be unrolling before its catch is released.
  for incident in told {
    if incident.event is :soaked(:spill(i), _) {
      expect storm.buckets[i].released_at is some(tick) and tick < incident.tick
    }
  }
}

fn answer_to(market: Market) -> Rig { rig_of(market.puzzle().street, market.puzzle().answer) }

// Awnings seldom meet in the six streets. Here four face each other, on short posts close together.
fn crowded() -> Rig {
  stalls = List.filled_by(4, i => Stall {
    ..first_stall,
    left: 20 + 9 * i,
    right: 26 + 9 * i,
    post: 23 + 9 * i,
    opens: if i % 2 == 0 { :right } else { :left },
    post_height: 190,
    mark: 19 - 6 * i,
  })

  settings = stalls.map(stall => Setting {
    ..first_setting,
    height: 180,
    slope: 0,
    bucket_column: stall.post,
  })

  rig_of(Street { stalls }, settings)
}

// Four of the longest awnings face each other. They rise into the cloud, or dive at the road.
fn long_awnings(height: Int, slope: Slope) -> Rig {
  stalls = List.filled_by(4, i => Stall {
    ..first_stall,
    left: [23, 30, 91, 98][i],
    right: [28, 35, 96, 103][i],
    post: [37, 16, 88, 104][i],
    opens: if i < 2 { :right } else { :left },
    post_height: 400,
    longest_reach: 45,
    mark: 19 - 6 * i,
  })

  settings = stalls.map(stall => Setting {
    height,
    reach: 45,
    slope,
    bucket_column: stall.post - 3 * stall.opens.step,
    bucket_height: 430,
  })

  rig_of(Street { stalls }, settings)
}

// Throws up to 40 dials to a limit, or to anywhere between.
fn scrambled(start: Rig, seed: u64) -> Rig {
  var rig = start, rng = random.new(seed)
  for _ in 0..=rng.below(40) {
    (index, dial) = (rng.below(rig.settings.size), Dial.all[rng.below(Dial.all.size)])
    limits = dial.limits(rig.street.stalls[index])
    between = limits.least + rng.below(limits.most - limits.least + 1)
    wanted = [limits.least, limits.most, between, between, between][rng.below(5)]
    if rig.turned(index, dial, wanted) is some(next) { rig = next }
  }

  rig
}

test "every street's start and answer go as they do in the model" {
  puzzle = each(Market.all).puzzle()
  expect_agreement(rig_of(puzzle.street, each(puzzle.start, puzzle.answer)))
}

test "whatever the rig, the storm and its report agree with the model" (market: Market, seed: u64) {
  set_time_limit(5m)
  expect_agreement(scrambled(answer_to(market), seed))
}

test "awnings that compete for room agree with the model" (seed: u64) {
  set_time_limit(5m)
  expect_agreement(scrambled(crowded(), seed))
}

test "long awnings agree with the model, in the cloud and at the road" (seed: u64) {
  set_time_limit(5m)
  start = if seed % 3 == 0 { long_awnings(170, -5) } else { long_awnings(400, 5) }
  expect_agreement(scrambled(start, seed))
}

test "unscrambled, the long awnings meet in the cloud, and run into the road" {
  (high, low) = (long_awnings(400, 5), long_awnings(170, -5))
  expect weathered(high).awnings.any(it => it.length > 34 and it.stop?.obstacle is some(:awning(_)))
  expect weathered(low).awnings.any(it => it.stop?.obstacle == Part.road)
  expect_agreement(each(high, low))
}

test "whatever street is made, the storm and its report agree with the model" (seed: u64) {
  set_time_limit(5m)
  expect_agreement(any_street(seed).1)
}

test "scrambled rigs meet every kind of trouble" {
  set_time_limit(5m)
  var events = List<Event>()
  for seed in 0..60 {
    for start in [answer_to(Market.all[seed % Market.all.size]), crowded()] {
      events.append(incidents_of(weathered(scrambled(start, u64(seed)))).map(it => it.event))
    }
  }

  expect events.any(it => it is :blocked(:awning(_)))
    and events.any(it => it is :blocked(:bucket(_)))
  expect events.any(it => it is :blocked(:goods(_)))
    and events.any(it => it is :blocked(:fixture(_)))
  expect events.any(it => it is :blocked_each_other(_))

  causes = events.filter_map(it => if it is :soaked(cause, _) { some(cause) } else { none })
  expect causes.any(it => it is :runoff(:awning(_))) and causes.any(it => it is :runoff(:bucket(_)))
  expect causes.any(it => it is :spill(_)) and causes.any(it => it is :late(_))
  expect causes.has(:unfilled) and causes.has(:gap)
}
