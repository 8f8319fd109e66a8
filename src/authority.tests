import ./deal { TwoSignatureRule }
import ./samples { director, march, note }

test "a scope names everything, a kind or one document" {
  in_scope = Authority {
    ..director("ann"),
    may_sign: ["lease", each("everything", "loan", "note")],
  }

  expect refusal(in_scope, note()) is none
  expect refusal(Authority { ..director("ann"), may_sign: ["lease"] }, note()) == :out_of_scope
}

test "a money limit includes its own amount, and needs a stated value" {
  limited = Authority { ..director("ann"), up_to: 1000 }
  expect refusal(limited, note(1000)) is none
  expect refusal(limited, note(1000.01)) == :over_limit
  expect refusal(limited, note(none)) == :value_unknown
  expect refusal(director("ann"), note(none)) is none
}

test "a term and an absence include their first and last days" {
  (period, has_signing_date) = each(
    (Period {}, true),
    (Period { from: march(15), until: march(15) }, true),
    (Period { from: march(1) }, true),
    (Period { until: march(31) }, true),
    (Period { from: march(16) }, false),
    (Period { until: march(14) }, false),
  )

  expected: Refusal? = if has_signing_date { none } else { :out_of_term }
  expect refusal(Authority { ..director("ann"), term: period }, note()) == expected

  ann = Person { name: "Ann", away: [Period { until: march(2) }, period] }
  expect is_available(ann, march(15)) == not has_signing_date
}

test "two signatures are needed above a threshold, and when the value isn't stated" {
  elm = Company {
    name: "Elm",
    signers: [],
    two_signatures: [
      TwoSignatureRule { scope: ["lease"] },
      TwoSignatureRule { scope: ["loan"], above: 1000 },
    ],
  }

  expect not needs_second_signature(elm, director("ann"), note(1000))
  expect needs_second_signature(elm, director("ann"), note(1000.01))
  expect needs_second_signature(elm, director("ann"), note(none))
}

test "a rule with no threshold, or a joint signer, needs two signatures for any value" {
  elm = Company { name: "Elm", signers: [] }
  strict = Company { ..elm, two_signatures: [TwoSignatureRule { scope: ["everything"] }] }
  expect needs_second_signature(strict, director("ann"), note(0))
  expect needs_second_signature(elm, Authority { ..director("ann"), jointly: true }, note(0))
  expect not needs_second_signature(elm, director("ann"), note(none))
}
