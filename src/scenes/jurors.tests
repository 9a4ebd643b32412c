// Judges for generated tests, who may be erratic or may not finish.
import server/scenarios { Reply, TestClient }
import ./steps { fill_in }

// How a judge answers, apart from their votes. One who wavers contradicts their last vote, which is
// too often in a study of one or two trials.
pub table Conduct | wavers: Bool | identical: Str | is_kept: Bool | has_finished: Bool {
  careful         | false        | "yyyy"         | true          | true
  sound           | false        | "yyyn"         | true          | true
  wavering        | true         | "yyyy"         | false         | true
  jumpy           | false        | "yynn"         | false         | true
  slow            | false        | "yyy"          | false         | false
  hopeless        | true         | "nnn"          | false         | false
}

// A study of one trial only uses the first of `accepts`.
pub data Juror { conduct: Conduct, accepts: [Bool; 2] }

pub fn Juror.answer_as(self, judge: TestClient, study: Reply) {
  votes = @accepts[..study.int_at("trials.size")]
  var repeats = copy votes
  if @conduct.wavers { repeats[votes.size - 1] = not votes[votes.size - 1] }
  fill_in(judge, study, letters_of(votes), letters_of(repeats), @conduct.identical)
}

fn letters_of(accepts: [Bool]) -> Text {
  accepts.map(each => if each { "y" } else { "n" }).join("")
}
