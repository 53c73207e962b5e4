// A bucket on the cord of an awning's catch. At its marked weight it pulls the catch, and its
// bottom swings open, so that the same water can go on to the next one.

// A weight, in drops.
pub type Mark = Int where it >= 1

pub type Bucket {
  pub readonly mark: Mark,
  pub readonly caught: Int = 0,
  pub readonly poured: Int = 0,
  pub readonly released_at: Int? = none,
}
  claim 0 <= @poured <= @caught
  // The catch has been released exactly if the water has reached the mark.
  claim (@released_at is not none) == (@caught >= @mark)
  // Until then the bucket holds every drop, so what it has caught is what it weighs.
  claim if @released_at is none { @poured == 0 }

pub fn Bucket.new(mark: Mark) -> Bucket { Bucket { mark } }

pub fn Bucket.water(self) -> Int { @caught - @poured }

pub fn Bucket.is_released(self) -> Bool { @released_at is not none }

pub fn Bucket.catch_drop(edit self, tick: Int) {
  claim @water() == old @water() + 1

  // A catch releases only once.
  claim if old @is_released() { @released_at == old @released_at }
  claim if @is_released() and not old @is_released() { @released_at == tick and @water() == @mark }

  @caught += 1
  if @caught == @mark { @released_at = tick }
}

// Returns how many drops leave in this tick. They gush at first, and then trickle.
pub fn Bucket.pour(edit self) -> Int {
  claim result >= 0 and @water() == old @water() - result
  claim @released_at == old @released_at

  // An open bucket goes on pouring until it's empty.
  claim (result > 0) == (@is_released() and old @water() > 0)

  if not @is_released() { return 0 }
  drops = @water().ceil_div(8)
  @poured += drops
  drops
}
