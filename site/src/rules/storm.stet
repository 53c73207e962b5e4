// A storm passing over a rigged street, one tick at a time. Nothing is random, so the same rig
// always meets the same rain.
import ./awning { Awning, obstacle_stays, takes_its_turn }
import ./bucket { Bucket }
import ./drop { Drop, Fate }
import ./rig { Rig, bucket_depth, is_canvas }
import ./scene { Scene }
import ./solid { Part, Solid, covers, top_at }
import ./street { Street, columns, sky_height }

pub const ticks_per_second = 40

// Each column behind the front gets one drop in this many ticks.
const rain_period = 16

// How long it rains on after the front has reached the end of the street.
const last_downpour = 80
const ticks_to_unroll_a_column = 2

// A drop that landed on a stall's goods.
pub data Hit { tick: Int, stall: Int, column: Int, source: Part? }

pub type Storm {
  pub readonly rig: Rig,
  pub readonly scene: Scene,
  pub readonly awnings: List<Awning>,
  pub readonly buckets: List<Bucket>,
  pub readonly tick: Int = 0,
  // The drops that are in the air or running along something.
  pub readonly drops: List<Drop> = [],
  pub readonly hits: List<Hit> = [],
  pub readonly fallen: Int = 0,
  pub readonly drained: Int = 0,
}
  // No drop is ever lost or counted twice.
  claim @fallen == @drops.size + @buckets.sum(bucket => bucket.water()) + @hits.size + @drained
  // An awning stays rolled up until its own catch is released.
  claim @awnings.size == @buckets.size == @rig.settings.size
  claim every i in 0..@awnings.size {
    @buckets[i].is_released() or (@awnings[i].length == 1 and @awnings[i].stop is none)
  }
  // Each catch goes by its own stall's mark.
  claim every i in 0..@buckets.size { @buckets[i].mark == @rig.street.stalls[i].mark }
  // The buckets, goods, fixtures and road stay where they were before the storm.
  claim @scene.solids.size == @rig.furled.solids.size
  claim every j in @awnings.size..@scene.solids.size { @scene.solids[j] == @rig.furled.solids[j] }
  // The rain meets each awning as the player set it, and as far as it has unrolled.
  claim every i in 0..@awnings.size {
    is_canvas(@scene.solids[i], @rig.settings[i], @rig.street.stalls[i], i, @awnings[i].length)
  }
  // An awning stops at its full reach, or short of it and touching the thing that it names.
  claim every i in 0..@awnings.size { @awnings[i].keeps_to(@rig.settings[i].reach) }
  claim every i in 0..@awnings.size { @awnings[i].touches_its_obstacle(@scene.solids, @rig, i) }

// Rain starts above everything, so there's no surface that it could miss.
pub proof fn nothing_is_above_the_rain(storm: Storm, index: Int, drop: Drop) {
  require is_new_rain(drop, storm.rig, storm.scene.solids, storm.tick)
  require 0 <= index < storm.scene.solids.size and covers(storm.scene.solids[index], drop.column)
  claim top_at(storm.scene.solids[index], drop.column) <= drop.height
}

// A rig that could be made when no reach was over 3.0 m gets all its rain from where it did then.
pub proof fn short_awnings_keep_their_rain(storm: Storm, drop: Drop) {
  require every setting in storm.rig.settings { setting.height <= 400 and setting.reach <= 30 }
  require is_new_rain(drop, storm.rig, storm.scene.solids, storm.tick)
  claim drop.height == 564
}

pub fn Storm.new(rig: Rig) -> Storm {
  claim every stall: Int { result.wetness(stall) == 0 }
  claim result.rig == rig and result.tick == 0 and result.fallen == 0

  stalls = rig.street.stalls
  Storm {
    rig,
    scene: rig.furled,
    awnings: stalls.map(_ => Awning()),
    buckets: stalls.map(stall => Bucket(stall.mark)),
  }
}

pub fn Storm.wetness(self, stall: Int) -> Int { @hits.count(hit => hit.stall == stall) }

pub fn Storm.is_dry(self) -> Bool {
  claim result == every stall: Int { @wetness(stall) == 0 }

  prove if not @hits.is_empty() { @wetness(@hits[0].stall) > 0 }
  @hits.is_empty()
}

// The last tick in which rain leaves the cloud.
pub fn Storm.rain_ends(self) -> Int { columns * @rig.street.pace + last_downpour }

pub fn Storm.is_over(self) -> Bool {
  // No verdict is given while a drop could still land, or an awning is still unrolling.
  claim result
    == (@tick >= @rain_ends() and @drops.is_empty() and every i in 0..@awnings.size {
      if @buckets[i].is_released() { @awnings[i].stop is not none }
    })

  @tick >= @rain_ends()
    and @drops.is_empty()
    and @awnings.count(awning => awning.stop is not none)
      == @buckets.count(bucket => bucket.is_released())
}

pub spec fn Storm.has_no_water_to_pour(self) -> Bool {
  every i in 0..@buckets.size {
    @buckets[i].released_at is none or @buckets[i].poured == @buckets[i].caught
  }
}

spec fn keeps_releases(before: [Bucket], after: [Bucket]) -> Bool {
  before.size == after.size and every i in 0..before.size {
    if before[i].is_released() { after[i].released_at == before[i].released_at }
  }
}

spec fn count_fated(drops: [Drop], solids: [Solid], fate: Fate) -> Int {
  drops.count(drop => drop.fate(solids) == fate)
}

// The drops that are still moving after a tick, each where its fate put it.
spec fn moved(drops: [Drop], solids: [Solid]) -> [Drop] {
  drops.filter_map(drop => match drop.fate(solids) {
    :falls(next) | :runs(next) => some(next)
    else => none
  })
}

spec fn hits_by(drops: [Drop], solids: [Solid], tick: Int) -> [Hit] {
  drops.filter_map(drop => match drop.fate(solids) {
    :wets(stall) => some(Hit { tick, stall, column: drop.column, source: drop.source })
    else => none
  })
}

// It's at the bottom of the bucket that it names as its source.
spec fn is_just_poured(drop: Drop, rig: Rig) -> Bool {
  some(:bucket(i)) = drop.source else return false
  0 <= i < rig.settings.size
    and drop.column == rig.settings[i].bucket_column
    and drop.height == rig.settings[i].bucket_height - bucket_depth
}

// That's the sky's height, or the top of the highest thing in the column if that's higher.
spec fn is_rains_start(height: Int, solids: [Solid], column: Int) -> Bool {
  height >= sky_height
    and (every solid in solids {
      if covers(solid, column) { top_at(solid, column) <= height }
    })
    and (height == sky_height
      or any solid in solids { covers(solid, column) and top_at(solid, column) == height })
}

// It's in the cloud, behind the storm's front, and has touched nothing.
spec fn is_new_rain(drop: Drop, rig: Rig, solids: [Solid], tick: Int) -> Bool {
  drop.source is none
    and is_rains_start(drop.height, solids, drop.column)
    and 0 <= drop.column < columns
    and drop.column < tick / rig.street.pace
}

// From when the front has passed a column until the rain ends, it gets one drop in each period.
spec fn is_due_rain(column: Int, street: Street, tick: Int) -> Bool {
  0 <= column < columns
    and column < tick / street.pace
    and tick <= columns * street.pace + last_downpour
    and tick % rain_period == beat(column)
}

spec fn count_rain(drops: [Drop], column: Int) -> Int {
  drops.count(drop => drop.source is none and drop.column == column)
}

// No stall stays dry just because the rain never came to it.
pub proof fn it_rains_on_every_column(end: Storm, column: Int) {
  require end.is_over() and 0 <= column < columns
  claim any tick in 1..=end.tick { is_due_rain(column, end.rig.street, tick) }

  spec arrived = columns * end.rig.street.pace
  spec tick = (arrived / rain_period + 1) * rain_period + beat(column)
  prove 1 <= tick <= end.tick and is_due_rain(column, end.rig.street, tick)
}

spec fn count_from(drops: [Drop], bucket: Int) -> Int {
  drops.count(drop => drop.source is some(:bucket(i)) and i == bucket)
}

pub fn Storm.advance(edit self) {
  claim @rig == old @rig and @tick == old @tick + 1

  // Each moving drop goes on from where its fate put it.
  spec carried = moved(old @drops, old @scene.solids)
  claim carried.size <= @drops.size and @drops[..carried.size] == carried

  // The only other drops are new rain, and what the buckets have just poured.
  claim every at in carried.size..@drops.size {
    is_just_poured(@drops[at], @rig) or is_new_rain(@drops[at], @rig, @scene.solids, @tick)
  }

  claim every i in 0..@buckets.size {
    count_from(@drops, i) == count_from(carried, i) + @buckets[i].poured - (old @buckets)[i].poured
  }

  // An open bucket pours in every tick until it's empty, so the storm can't end while it has water.
  claim if @drops.is_empty() { @has_no_water_to_pour() }

  // A column gets exactly the rain that it's due.
  claim every column in 0..columns {
    count_rain(@drops, column)
      == count_rain(carried, column) + if is_due_rain(column, @rig.street, @tick) { 1 } else { 0 }
  }

  // Each hit is recorded with its drop's own time, place and source.
  claim @hits == old @hits + hits_by(old @drops, old @scene.solids, @tick)

  // A stall's wetness grows by exactly the number of drops that land on its goods.
  claim every stall: Int {
    @wetness(stall)
      == old @wetness(stall) + count_fated(old @drops, old @scene.solids, :wets(stall))
  }

  // A bucket catches exactly the drops that land in it.
  claim every i in 0..@buckets.size {
    @buckets[i].caught
      == (old @buckets)[i].caught + count_fated(old @drops, old @scene.solids, :fills(i))
  }

  // A catch that has been released is never set or released again.
  claim keeps_releases(old @buckets, @buckets)

  // One that's released now has this tick as its time.
  claim every i in 0..@buckets.size {
    (old @buckets)[i].is_released()
      or not @buckets[i].is_released()
      or @buckets[i].released_at == @tick
  }

  // From the tick of its release, each awning has a turn in every second tick.
  claim every i in 0..@awnings.size {
    if @buckets[i].is_released() and @tick % ticks_to_unroll_a_column == 0 {
      takes_its_turn((old @awnings)[i], @awnings[i], @tick)
    } else {
      @awnings[i] == (old @awnings)[i]
    }
  }

  @tick += 1
  @move_drops()
  @pour_buckets()
  @unroll_awnings()
  spec before_rain = @drops
  prove every at in carried.size..before_rain.size { is_just_poured(before_rain[at], @rig) }
  @rain()
  prove every at in before_rain.size..@drops.size {
    is_new_rain(@drops[at], @rig, @scene.solids, @tick)
  }

  prove every at in carried.size..before_rain.size { is_just_poured(@drops[at], @rig) }
}

fn Storm.move_drops(edit self) {
  claim @drops == moved(old @drops, @scene.solids)

  moving = replace(edit @drops, [])
  for at, drop in moving {
    invariant @fallen
      == moving.size
        - at
        + @drops.size
        + @buckets.sum(bucket => bucket.water())
        + @hits.size
        + @drained
    invariant every stall: Int {
      @hits.count(hit => hit.stall == stall)
        == old @wetness(stall) + count_fated(moving[..at], @scene.solids, :wets(stall))
    }

    match drop.fate(@scene.solids) {
      :falls(next) | :runs(next) => @drops.push(next)
      :fills(stall) => @buckets[stall].catch_drop(@tick)
      :wets(stall) =>
        @hits.push(Hit { tick: @tick, stall, column: drop.column, source: drop.source })
      :drains => @drained += 1
    }
  }
}

fn Storm.pour_buckets(edit self) {
  for index in 0..@buckets.size {
    invariant keeps_releases(old @buckets, @buckets)
    invariant if @drops.is_empty() {
      every i in 0..index { not @buckets[i].is_released() or @buckets[i].water() == 0 }
    }

    invariant every c in 0..columns { count_rain(@drops, c) == count_rain(old @drops, c) }

    setting = @rig.settings[index]
    drop = Drop {
      column: setting.bucket_column,
      height: setting.bucket_height - bucket_depth,
      source: :bucket(index),
    }

    @drops.grow_by(@buckets[index].pour(), drop)
  }
}

fn Storm.unroll_awnings(edit self) {
  if @tick % ticks_to_unroll_a_column != 0 { return }

  // If two awnings want the same column in the same tick, the earlier stall gets it.
  for index in 0..@awnings.size {
    invariant every i in 0..@awnings.size {
      @awnings[i].touches_its_obstacle(@scene.solids, @rig, i)
    }

    if not @buckets[index].is_released() { continue }
    spec awnings = @awnings
    spec solids = @scene.solids
    @awnings[index].unroll(edit @scene, @rig, index, @tick)

    // Canvas only grows, so whatever had stopped against this awning still touches it.
    prove every i in 0..awnings.size {
      awnings[i].touches_its_obstacle(@scene.solids, @rig, i)
    } by {
      obstacle_stays(awnings[i], solids, @scene.solids, @rig, i)
    }
  }
}

fn Storm.rain(edit self) {
  claim every at in old @drops.size..@drops.size {
    is_new_rain(@drops[at], @rig, @scene.solids, @tick)
  }

  claim every column in 0..columns {
    count_rain(@drops, column)
      == count_rain(old @drops, column)
        + if is_due_rain(column, @rig.street, @tick) { 1 } else { 0 }
  }

  if @tick > @rain_ends() { return }

  for column in 0..min(@tick / @rig.street.pace, columns) {
    invariant every c in 0..columns {
      count_rain(@drops, c)
        == count_rain(old @drops, c)
          + if c < column and is_due_rain(c, @rig.street, @tick) { 1 } else { 0 }
    }

    if @tick % rain_period == beat(column) {
      @drops.push(Drop { column, height: rains_start(@scene.solids, column) })
      @fallen += 1
    }
  }
}

// A long awning can rise into the cloud, and rain mustn't start under it.
fn rains_start(solids: [Solid], column: Int) -> Int {
  claim is_rains_start(result, solids, column)

  var height = sky_height
  for solid in solids {
    if solid.spans(column) { height = max(height, solid.top(column)) }
  }

  height
}

// When in each period a column gets its drop. It's scattered, so that rain doesn't fall in rows.
fn beat(column: Int) -> Int { (column * column * 31 + column * 17) % 97 % rain_period }
