// The evidence: which suspects still match what has been uncovered, and when only one is left.

// The piece of a silhouette that lies under one stitch.
pub type Scrap = u8

// A silhouette has a scrap for each stitch, in the order in which the stitches come off.
pub type Silhouette = List<Scrap>

// Whether two silhouettes look the same when `off` stitches have come off.
pub spec fn look_alike(a: [Scrap], b: [Scrap], off: Int) -> Bool {
  every i in 0..off { a.get(i) == b.get(i) }
}

// A suspect is known by its position here. The hidden silhouette is the culprit's.
pub type Lineup {
  pub readonly silhouettes: List<Silhouette>,
  pub readonly culprit: Int,
  pub readonly stitches: Size,
}
  claim 0 <= @culprit < @silhouettes.size
  claim every silhouette in @silhouettes { silhouette.size == @stitches }
  // Exactly one suspect matches the hidden silhouette.
  claim every suspect in 0..@silhouettes.size {
    look_alike(@silhouettes[suspect], @silhouettes[@culprit], @stitches) == (suspect == @culprit)
  }

// Gives none unless the silhouettes are all of one size, and the culprit has no double.
pub fn Lineup.of(silhouettes: List<Silhouette>, culprit: Int) -> Lineup? {
  require 0 <= culprit < silhouettes.size
  spec hidden = silhouettes[culprit]
  claim (result is not none) == every suspect in 0..silhouettes.size {
    silhouettes[suspect].size == hidden.size
      and (suspect == culprit or not look_alike(silhouettes[suspect], hidden, hidden.size))
  }

  claim if result is some(lineup) {
    lineup.silhouettes == silhouettes and lineup.culprit == culprit
  }

  stitches = silhouettes[culprit].size
  for suspect, silhouette in silhouettes {
    if silhouette.size != stitches { return none }
    if suspect != culprit and shared_scraps(silhouette, silhouettes[culprit]) == stitches {
      return none
    }
  }

  Lineup { silhouettes, culprit, stitches }
}

// How many scraps two silhouettes have in common before they first differ.
fn shared_scraps(a: [Scrap], b: [Scrap]) -> Int {
  require a.size == b.size
  claim 0 <= result <= a.size and look_alike(a, b, result)
  claim result == a.size or a[result] != b[result]

  for i in 0..a.size {
    if a[i] != b[i] { return i }
  }

  a.size
}

pub fn Lineup.has(self, suspect: Int) -> Bool { 0 <= suspect < @silhouettes.size }

// Whether a suspect matches everything that the first `off` stitches uncover.
pub spec fn Lineup.matches(self, suspect: Int, off: Int) -> Bool {
  0 <= suspect < @silhouettes.size
    and look_alike(@silhouettes[suspect], @silhouettes[@culprit], off)
}

// Whether anyone but the culprit does.
pub spec fn Lineup.is_in_doubt(self, off: Int) -> Bool {
  any suspect in 0..@silhouettes.size { suspect != @culprit and @matches(suspect, off) }
}

// The most stitches that can come off with this suspect still matching.
pub fn Lineup.matches_until(self, suspect: Int) -> Int {
  require @has(suspect)
  claim 0 <= result <= @stitches and (result == @stitches) == (suspect == @culprit)
  claim every off in 0..=@stitches { @matches(suspect, off) == (off <= result) }

  shared_scraps(@silhouettes[suspect], @silhouettes[@culprit])
}

// The stitch that clears an innocent suspect, counting from 1 as the page does.
pub fn Lineup.cleared_at(self, suspect: Int) -> Int {
  require @has(suspect) and suspect != @culprit
  claim 1 <= result <= @stitches
  claim every off in 0..=@stitches { @matches(suspect, off) == (off < result) }

  @matches_until(suspect) + 1
}

// Whether a suspect is innocent, but still matches when `off` stitches have come off.
pub fn Lineup.is_rival(self, suspect: Int, off: Int) -> Bool {
  require @has(suspect) and 0 <= off <= @stitches
  claim result == (suspect != @culprit and @matches(suspect, off))

  suspect != @culprit and off <= @matches_until(suspect)
}

// The innocent suspects who still match when `off` stitches have come off.
pub fn Lineup.rivals(self, off: Int) -> List<Int> {
  require 0 <= off <= @stitches
  claim every suspect in result { suspect != @culprit and @matches(suspect, off) }
  claim every suspect in 0..@silhouettes.size {
    if suspect != @culprit and @matches(suspect, off) { result.has(suspect) }
  }

  var found = List<Int>()
  for suspect in 0..@silhouettes.size {
    if @is_rival(suspect, off) { found.push(suspect) }
  }

  found
}

// Whether a suspect has been cleared when `off` stitches have come off, and was the last to be. If
// that stitch cleared several, only the first in the lineup counts.
pub spec fn Lineup.is_last_cleared(self, suspect: Int, off: Int) -> Bool {
  @has(suspect) and not @matches(suspect, off) and every other in 0..@silhouettes.size {
    @matches(other, off)
      or @matches_until(other) < @matches_until(suspect)
      or (@matches_until(other) == @matches_until(suspect) and suspect <= other)
  }
}

// Gives none if nobody has been cleared.
pub fn Lineup.last_cleared(self, off: Int) -> Int? {
  require 0 <= off <= @stitches
  claim (result is none) == every suspect in 0..@silhouettes.size { @matches(suspect, off) }
  claim if result is some(last) { @is_last_cleared(last, off) }

  var last: Int? = none, latest_stitch = 0
  for suspect in 0..@silhouettes.size {
    invariant if last is some(found) {
      0 <= found < suspect
        and found != @culprit
        and latest_stitch == @cleared_at(found)
        and latest_stitch <= off
    } else {
      latest_stitch == 0
    }

    invariant every other in 0..suspect {
      other == @culprit
        or @cleared_at(other) > off
        or @cleared_at(other) < latest_stitch
        or (@cleared_at(other) == latest_stitch and last is some(found) and found <= other)
    }

    if suspect == @culprit { continue }
    stitch = @cleared_at(suspect)
    if latest_stitch < stitch <= off {
      last = suspect
      latest_stitch = stitch
    }
  }

  last
}

// How many stitches have to come off before the evidence is decisive.
pub fn Lineup.decisive_at(self) -> Int {
  claim 0 <= result <= @stitches
  claim every off in 0..=@stitches { @is_in_doubt(off) == (off < result) }

  var needed = 0
  for suspect in 0..@silhouettes.size {
    if suspect != @culprit { needed = max(needed, @cleared_at(suspect)) }
  }

  needed
}
