// A study is one blind viewing: its trials, the codes that hide them, and its panel.
import json { Json }
import random
import ./cielab { Reading }
import ./panel { Answer, Ballot, quorum, Showings, Standing, Tally }

pub type Name = Text
  where 1 <= it.char_count() <= 100 and not it.is_blank(),
    "must be 1 to 100 characters, and not blank"

pub const max_trials = 100
pub const max_judges = 100

pub data Sample { label: Name, measured: Reading }
pub Sample is Json

// What a trial shows: a trial batch, or a production batch that was referred.
pub data Entry { sample: Sample, batch: Text? = none }

// The sample goes beside the standard on two cards. The answer to `code` is the judge's vote.
pub data Trial { sample: Sample, batch: Text?, code: Text, repeat_code: Text }

pub data Judge { id: Text, name: Text }

// These are in the order of the study's panel, and of its trials.
pub data Report { standings: List<Standing>, tallies: List<Tally> }

pub type Status =
  | open
  | canceled
  | inconclusive(standings: List<Standing>)
  | closed(report: Report, version: Int)

pub fn Status.word(self) -> Str {
  match self {
    :open => "open"
    :canceled => "canceled"
    :inconclusive(_) => "inconclusive"
    :closed(_, _) => "closed"
  }
}

pub data Study {
  color: Text,
  trials: List<Trial>,
  identical_codes: List<Text>,  // Cards with the standard on both sides.
  panel: List<Judge>,
  status: Status = :open,
}

pub fn Study.has_judge(self, member_id: Str) -> Bool { @panel.any(judge => judge.id == member_id) }

pub spec fn Study.has_each_batch_once(self) -> Bool {
  every at, trial in @trials {
    every earlier in 0..at { trial.batch is none or @trials[earlier].batch != trial.batch }
  }
}

pub spec fn Study.is_showing(self, batch_id: Str) -> Bool {
  @status is :open and any trial in @trials { trial.batch is some(id) and id == batch_id }
}

// Someone who was seated twice would be counted twice.
pub spec fn Study.has_each_judge_once(self) -> Bool {
  every at, judge in @panel {
    every earlier in 0..at { @panel[earlier].id != judge.id }
  }
}

pub spec fn Study.has_code(self, code: Text) -> Bool {
  @identical_codes.has(code)
    or @trials.any(trial => trial.code == code or trial.repeat_code == code)
}

// No two cards share a code, so a vote is never also a repeat, or a vote on another trial.
pub spec fn Study.has_each_code_once(self) -> Bool {
  (every at, trial in @trials {
    not @identical_codes.has(trial.code)
      and not @identical_codes.has(trial.repeat_code)
      and every other_at, other in @trials {
        trial.code != other.repeat_code
          and (at == other_at
            or (trial.code != other.code and trial.repeat_code != other.repeat_code))
      }
  }) and is_distinct(@identical_codes)
}

spec fn is_distinct(codes: [Text]) -> Bool {
  every at, code in codes {
    every earlier in 0..at { codes[earlier] != code }
  }
}

// The order in which one judge sees the cards. It says nothing about what's on them.
pub data Sheet { codes: List<Text> }

pub fn new_study(color: Str, entries: [Entry], panel: [Judge]) -> Study {
  require 1 <= entries.size <= max_trials, quorum <= panel.size <= max_judges

  claim result.color == color and result.panel == panel and result.status is :open
  claim result.trials.size == entries.size and every at, trial in result.trials {
    trial.sample == entries[at].sample and trial.batch == entries[at].batch
  }

  claim result.has_each_code_once()
  claim result.identical_codes.size == max(4, entries.size / 3)

  identical_count = max(4, entries.size / 3)
  codes = draw_codes(2 * entries.size + identical_count)
  trials = List.filled_by(entries.size, i => {
    Entry { sample, batch } = entries[i]
    Trial { sample, batch, code: codes[2 * i], repeat_code: codes[2 * i + 1] }
  })

  Study { color, trials, identical_codes: codes[2 * entries.size..], panel }
}

// Every code is drawn in the same way, so none hints at its kind of card.
fn draw_codes(count: Size) -> List<Text> {
  claim result.size == count and is_distinct(result)

  var codes = Set<Text>()
  while codes.size < count { codes.add("{1_000 + Random.below(9_000)}") }
  codes.keys()
}

// Each judge gets an order of their own, so that tired eyes don't always fall on the same cards.
pub fn Study.new_sheet(self) -> Sheet {
  claim every code: Text { result.codes.has(code) == @has_code(code) }

  var codes = @trials.map(trial => trial.code) + @trials.map(trial => trial.repeat_code)
  codes.extend(@identical_codes)

  var rng = random.new(Random.below(Int.max_value()))
  rng.shuffle(edit codes)
  Sheet { codes }
}

// Decodes one judge's answers. Returns none unless they answered every card.
pub fn Study.ballot(self, answer_to: fn(Str) -> Answer?) -> Ballot? {
  claim (result is not none)
    == (@trials.all(
      trial => answer_to(trial.code) is not none and answer_to(trial.repeat_code) is not none
    ) and @identical_codes.all(code => answer_to(code) is not none))
  claim if result is some(decoded) {
    decoded.trials.size == @trials.size and every at, trial in @trials {
      answer_to(trial.code) == some(decoded.trials[at].vote)
        and answer_to(trial.repeat_code) == some(decoded.trials[at].repeat)
    }
  }

  claim if result is some(decoded) {
    decoded.identical.size == @identical_codes.size
      and every at, code in @identical_codes { answer_to(code) == some(decoded.identical[at]) }
  }

  var ballot = Ballot { trials: [], identical: [] }
  for trial in @trials {
    ballot.trials.push(Showings {
      vote: try answer_to(trial.code),
      repeat: try answer_to(trial.repeat_code),
    })
  }

  for code in @identical_codes { ballot.identical.push(try answer_to(code)) }
  ballot
}
