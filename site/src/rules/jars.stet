// The wine jars on one wagon.

// A jolt is an acceleration that the couplings give a wagon. The straw soaks up this much of one.
pub const safe_jolt = 16_000

// What's over the safe jolt is added up at each tick, and a jar breaks each time it comes to this.
const wear_per_jar = 100_000

// So a jolt like this breaks one at once.
pub const hard_jolt = safe_jolt + wear_per_jar

pub type JarCount = Int where 0 <= it <= 255

pub type Jars {
  pub readonly loaded: JarCount,
  pub readonly aboard: JarCount,
  pub readonly broken: JarCount,
  pub readonly delivered: JarCount,
  pub readonly wear: Int,
  // These are among those delivered, and aren't a fourth kind. Only older_records.stet needs them.
  pub readonly would_have_broken: JarCount,
}
  claim @delivered + @broken + @aboard == @loaded and @would_have_broken <= @delivered
  claim 0 <= @wear < wear_per_jar

pub fn Jars.new(count: u8) -> Jars {
  claim result.loaded == count and result.aboard == count

  Jars { loaded: count, aboard: count, broken: 0, delivered: 0, wear: 0, would_have_broken: 0 }
}

// The jars after one tick of a jolt.
pub fn Jars.shaken(self, jolt: Size) -> Jars {
  claim result.loaded == @loaded and result.delivered == @delivered and result.broken >= @broken
  claim if jolt <= safe_jolt { result == self }
  claim if jolt >= hard_jolt and @aboard > 0 { result.broken > @broken }

  // For as long as there are jars to break, all of the excess is accounted for, and no more.
  spec excess = max(jolt - safe_jolt, 0)
  spec worn = (result.broken - @broken) * wear_per_jar + result.wear - @wear
  claim if result.aboard > 0 { worn == excess } else { worn <= excess }

  if jolt <= safe_jolt { return self }
  wear = @wear + jolt - safe_jolt
  lost = min(wear / wear_per_jar, @aboard)
  would_have_broken = min(@would_have_broken + wear / wear_per_jar - lost, @delivered)
  Jars {
    ..self,
    aboard: @aboard - lost,
    broken: @broken + lost,
    would_have_broken,
    wear: wear % wear_per_jar,
  }
}

pub fn Jars.unloaded(self) -> Jars {
  claim result.loaded == @loaded and result.broken == @broken and result.aboard == 0

  @handed_over(@aboard)
}

pub fn Jars.handed_over(self, count: JarCount) -> Jars {
  require count <= @aboard
  claim result.loaded == @loaded and result.broken == @broken
  claim result.delivered == @delivered + count

  Jars { ..self, aboard: @aboard - count, delivered: @delivered + count }
}
