// What the player chooses: how each awning is set, and where each bucket hangs.
import json { Json }
import ./scene { Scene, are_all_apart }
import ./solid { Part, Slope, Solid, steepest, thinnest, top_at }
import ./street { Stall, Street, columns, ends_with_street }

pub const bucket_depth = 30

// Heights are in centimeters, and the reach is in columns.
pub data Setting {
  height: Int,
  reach: Int,
  // How the canvas rises from its post toward its tip. Below zero, the tip is the low end.
  slope: Slope,
  bucket_column: Int,
  bucket_height: Int,
}

pub Setting is Json

pub table Dial  | step: Int {
  height        | 10
  reach         | 1
  slope         | 1
  bucket_column | 1
  bucket_height | 10
}

pub data Limits { least: Int, most: Int }

pub fn Dial.limits(self, stall: Stall) -> Limits {
  match self {
    :height => Limits { least: 170, most: stall.post_height }
    :reach => Limits { least: 5, most: stall.longest_reach }
    :slope => Limits { least: -steepest, most: steepest }
    :bucket_column => Limits {
      least: max(stall.post - stall.cord, 1),
      most: min(stall.post + stall.cord, columns - 2),
    }
    :bucket_height => Limits { least: 50, most: 430 }
  }
}

pub fn Setting.get(self, dial: Dial) -> Int {
  match dial {
    :height => @height
    :reach => @reach
    :slope => @slope
    :bucket_column => @bucket_column
    :bucket_height => @bucket_height
  }
}

// Returns this setting with one dial as near to `wanted` as its steps and its limits allow.
pub fn Setting.turned(self, dial: Dial, wanted: Int, stall: Stall) -> Setting {
  limits = dial.limits(stall)
  value =
    ((wanted + dial.step / 2).floor_div(dial.step) * dial.step).clamp(limits.least, limits.most)
  match dial {
    :height => Setting { ..self, height: value }
    :reach => Setting { ..self, reach: value }
    :slope => Setting { ..self, slope: value }
    :bucket_column => Setting { ..self, bucket_column: value }
    :bucket_height => Setting { ..self, bucket_height: value }
  }
}

spec fn is_allowed(setting: Setting, stall: Stall) -> Bool {
  170 <= setting.height <= stall.post_height
    and 5 <= setting.reach <= stall.longest_reach
    and (setting.bucket_column - stall.post).abs() <= stall.cord
    and 0 < setting.bucket_column < columns - 1
    and 50 <= setting.bucket_height <= 430
    and setting.height % 10 == 0
    and setting.bucket_height % 10 == 0
}

fn Setting.suits(self, stall: Stall) -> Bool {
  claim result == is_allowed(self, stall)

  Dial.all.all(dial => dial.allows(@get(dial), stall))
}

fn Dial.allows(self, value: Int, stall: Stall) -> Bool {
  limits = @limits(stall)
  limits.least <= value <= limits.most and value % @step == 0
}

// Canvas starts on its post at the set height, and goes `length` columns the way that its stall
// opens, at the set slope.
pub spec fn is_canvas(
  solid: Solid,
  setting: Setting,
  stall: Stall,
  index: Int,
  length: Int,
) -> Bool {
  solid.part is :awning(number)
    and number == index
    and solid.right - solid.left + 1 == length
    and top_at(solid, stall.post) == setting.height
    and solid.depth == thinnest
    and solid.leans == stall.opens
    and match stall.opens {
      :right => solid.left == stall.post and solid.slope == setting.slope
      :left => solid.right == stall.post and solid.slope == -setting.slope
    }
}

// The awning of the stall at `index`, when it has unrolled over `length` columns.
pub fn Setting.canvas(self, stall: Stall, index: Int, length: Int) -> Solid {
  claim is_canvas(result, self, stall, index, length)

  run = length - 1
  part = Part.awning(index)
  match stall.opens {
    :right => Solid {
      part,
      left: stall.post,
      right: stall.post + run,
      left_top: @height,
      slope: @slope,
    }
    :left => Solid {
      part,
      left: stall.post - run,
      right: stall.post,
      left_top: @height + @slope * run,
      slope: -@slope,
      leans: :left,
    }
  }
}

// A bucket is three columns wide around the set column, with its rim at the set height.
spec fn is_bucket(solid: Solid, setting: Setting, index: Int) -> Bool {
  solid.part is :bucket(number)
    and number == index
    and solid.left + 1 == setting.bucket_column
    and solid.right - 1 == setting.bucket_column
    and solid.left_top == setting.bucket_height
    and solid.slope == 0
    and solid.depth == bucket_depth
}

fn Setting.bucket(self, index: Int) -> Solid {
  Solid {
    part: :bucket(index),
    left: @bucket_column - 1,
    right: @bucket_column + 1,
    left_top: @bucket_height,
    depth: bucket_depth,
  }
}

// After the awnings come the buckets, where the player hung them, and then the street's own things.
pub spec fn has_fixed_parts(solids: [Solid], street: Street, settings: [Setting]) -> Bool {
  stalls = settings.size
  ends_with_street(solids, 2 * stalls, street)
    and every at in stalls..2 * stalls { is_bucket(solids[at], settings[at - stalls], at - stalls) }
}

spec fn are_allowed(settings: [Setting], street: Street) -> Bool {
  settings.size == street.stalls.size
    and every i in 0..settings.size { is_allowed(settings[i], street.stalls[i]) }
}

// A street with a setting for each stall, in which everything fits before the storm.
pub type Rig {
  pub readonly street: Street,
  pub readonly settings: List<Setting>,
  // The scene with every awning rolled up. The awnings come first, in the order of their stalls.
  pub readonly furled: Scene,
}
  claim are_allowed(@settings, @street)
  // So the same street and settings always make the same rig.
  claim @furled.solids == furled_solids(@street, @settings)
  claim has_fixed_parts(@furled.solids, @street, @settings)
  claim every i in 0..@settings.size {
    is_canvas(@furled.solids[i], @settings[i], @street.stalls[i], i, 1)
  }

// Returns none if a setting is past its limits or off its steps, or if a bucket or a roll is inside
// something.
pub fn Rig.of(street: Street, settings: List<Setting>) -> Rig? {
  claim (result is not none)
    == (are_allowed(settings, street) and are_all_apart(furled_solids(street, settings)))
  claim if result is some(rig) { rig.street == street and rig.settings == settings }

  if settings.size != street.stalls.size { return none }
  for index, setting in settings {
    if not setting.suits(street.stalls[index]) { return none }
  }

  Rig { street, settings, furled: try Scene.of(furled_solids(street, settings)) }
}

pub type Misfit = miscounted | past_limit(stall: Int, dial: Dial, value: Int) | overlap(Part, Part)

// Says why `Rig.of` gave none for these.
pub fn misfit(street: Street, settings: [Setting]) -> Misfit {
  if settings.size != street.stalls.size { return :miscounted }
  for index, setting in settings {
    for dial in Dial.all {
      value = setting.get(dial)
      if not dial.allows(value, street.stalls[index]) { return :past_limit(index, dial, value) }
    }
  }

  // The goods and fixtures are last, and they're the likeliest to be what was moved.
  solids = furled_solids(street, settings)
  for at, solid in reverse solids {
    if solids[..at].last_where(other => solid.overlaps(other)) is some(other) {
      return :overlap(solid.part, other.part)
    }
  }

  panic("this rig fits")
}

fn furled_solids(street: Street, settings: [Setting]) -> List<Solid> {
  solids_of(street, settings, _ => 1)
}

fn solids_of(street: Street, settings: [Setting], length: fn(Setting) -> Int) -> List<Solid> {
  require settings.size == street.stalls.size
  claim has_fixed_parts(result, street, settings)
  claim every i in 0..settings.size {
    is_canvas(result[i], settings[i], street.stalls[i], i, length(settings[i]))
  }

  var solids = List<Solid>()
  for index, setting in settings {
    solids.push(setting.canvas(street.stalls[index], index, length(setting)))
  }

  for index, setting in settings { solids.push(setting.bucket(index)) }
  solids + street.solids()
}

pub fn Rig.canvas(self, index: Int, length: Int) -> Solid {
  @settings[index].canvas(@street.stalls[index], index, length)
}

pub fn Rig.total_reach(self) -> Int { @settings.sum(setting => setting.reach) }

// Where everything would be if each awning opened fully. These may overlap.
pub fn Rig.planned(self) -> List<Solid> { solids_of(@street, @settings, setting => setting.reach) }

pub fn Rig.with_setting(self, index: Int, setting: Setting) -> Rig? {
  // Rigging one stall never moves anything else.
  claim if result is some(rig) {
    rig.street == @street and every i in 0..@settings.size {
      rig.settings[i] == if i == index { setting } else { @settings[i] }
    }
  }

  var settings = copy @settings
  settings[index] = setting
  Rig.of(@street, settings)
}

// Turns one dial. If that would put a bucket or a roll inside something, the dial goes on to the
// far side of it, so that the arrow keys never get stuck at a gutter.
pub fn Rig.turned(self, index: Int, dial: Dial, wanted: Int) -> Rig? {
  stall = @street.stalls[index]
  step = if wanted < @settings[index].get(dial) { -dial.step } else { dial.step }
  var setting = @settings[index].turned(dial, wanted, stall)
  loop {
    if @with_setting(index, setting) is some(rig) { return rig }
    further = setting.turned(dial, setting.get(dial) + step, stall)
    if further == setting { return none }
    setting = further
  }
}
