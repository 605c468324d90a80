// Flags the checkpoints where no leader was timed. The times behind there are from somebody else.
import ./story { Stage }

// The leaders were the front pack at `led_at`. Those who aren't `missing` are out of the race.
pub data Flag { led_at: Size, missing: List<Size> }

spec fn is_last_unflagged(flags: [Flag?], before: Int, at: Int) -> Bool {
  flags[before] is none and every between in before + 1..at { flags[between] is not none }
}

// Nobody from the front pack of `earlier` has a time at `stage`, and at least one is missing.
spec fn are_leaders_untimed(earlier: Stage, stage: Stage) -> Bool {
  (every rider, situation in earlier.situations {
    if situation == :pack(0) { stage.marks[rider] is not :timed(_) }
  })
    and (any rider, situation in earlier.situations {
      situation == :pack(0) and stage.situations[rider] == :missing
    })
}

// There's a flag just if the leaders are untimed, and it names just those who are missing.
spec fn is_flag_for(flag: Flag?, stages: [Stage], led_at: Int, at: Int) -> Bool {
  (flag is not none) == are_leaders_untimed(stages[led_at], stages[at])
    and if flag is some(it) {
      it.led_at == led_at
        and it.missing
          == stages[led_at].packs[0].filter(rider => stages[at].situations[rider] == :missing)
    }
}

pub spec fn are_flags_of(flags: [Flag?], stages: [Stage]) -> Bool {
  every at, flag in flags {
    (at > 0 or flag is none) and every before in 0..at {
      if is_last_unflagged(flags, before, at) { is_flag_for(flag, stages, before, at) }
    }
  }
}

pub fn find_flags(stages: [Stage]) -> List<Flag?> {
  proved require every stage in stages { stage.situations.size == stages[0].situations.size }
  claim result.size == stages.size and are_flags_of(result, stages)

  var flags = List<Flag?>(), led_at = 0
  for at in 0..stages.size {
    invariant flags.size == at
      and (at == 0 or (0 <= led_at < at and is_last_unflagged(flags, led_at, at)))

    flag = if at == 0 { none } else { flag_for(stages, led_at, at) }
    if flag is none { led_at = at }
    flags.push(flag)
  }

  flags
}

fn flag_for(stages: [Stage], led_at: Size, at: Size) -> Flag? {
  proved require led_at < at < stages.size
    and stages[led_at].situations.size == stages[at].situations.size
  claim is_flag_for(result, stages, led_at, at)

  (leaders, situations) = (try stages[led_at].packs.first(), stages[at].situations)
  if leaders.any(rider => situations[rider] is :pack(_)) { return none }
  missing = leaders.filter(rider => situations[rider] == :missing)
  if missing.is_empty() { none } else { Flag { led_at, missing } }
}
