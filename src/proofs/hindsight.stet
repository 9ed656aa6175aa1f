// Why taking the highest scores first, one for each caller, can't be beaten.
part of hindsight

// Every call that could have been bought scores no more than `cutoff`, or than the call that was
// chosen from its caller.
spec fn is_outscored(call: Call, chosen: [Call], cutoff: Int) -> Bool {
  call.score <= cutoff or any better in chosen {
    better.caller() == call.caller() and better.score >= call.score
  }
}

// Counts only the points above the cutoff. Each rival that has some is paired off with the chosen
// call from its caller, which has at least as many.
proof fn wins_above_cutoff(chosen: [Call], rivals: [Call], cutoff: Int) {
  require every call in chosen { call.score >= cutoff }
  require rivals.all_distinct(call => call.caller())
  require every call in rivals { is_outscored(call, chosen, cutoff) }

  claim total(rivals) - cutoff * rivals.size <= total(chosen) - cutoff * chosen.size

  decreases rivals.size

  rival = rivals.last() else return
  rest = rivals[..rivals.size - 1]
  if chosen.find_where(call => call.caller() == rival.caller() and call.score >= rival.score)
      is some(at) {
    wins_above_cutoff(chosen.without(at), rest, cutoff)
  } else {
    wins_above_cutoff(chosen, rest, cutoff)
  }
}

proof fn cannot_be_beaten(chosen: [Call], calls: [Call], allowance: Int, cutoff: Int) {
  require cutoff >= 0 and (cutoff == 0 or chosen.size == allowance)
  require every call in chosen { call.score >= cutoff }
  require every call in calls {
    if could_be_bought(call) { is_outscored(call, chosen, cutoff) }
  }

  claim is_unbeaten(total(chosen), calls, allowance)

  prove every rivals: List<Call> {
    if is_affordable(rivals, calls, allowance) { total(rivals) <= total(chosen) }
  } by {
    wins_above_cutoff(chosen, rivals, cutoff)
  }
}
