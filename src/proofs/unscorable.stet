// Lemmas that trace each pick back to a row, which show when a volunteer has to be unscorable.
part of rules

spec fn was_chosen(pick: Pick, symbol: Symbol, answers: [Answer]) -> Bool {
  pick.name == naming.name_of(pick.color)
    and any row in answers { row.symbol == symbol and row.response == :color(pick.color) }
}

proof fn picks_come_from_rows(one: Session, sessions: [Session], answers: [Answer]) {
  require are_sessions_of(sessions, answers), any other in sessions { identical(other, one) }
  claim one.entries.strictly_sorted((a, b) => a.symbol < b.symbol)
  claim every entry in one.entries {
    every pick in entry.picks { was_chosen(pick, entry.symbol, answers) }
  }

  trials = counted_in(one.label, answers)
  prove are_entries_of(one.entries, trials)
  unfold are_entries_of(one.entries, trials)
  prove every trial in trials { answers.has(trial) }
  prove every entry in one.entries {
    every pick in entry.picks { was_chosen(pick, entry.symbol, answers) }
  } by {
    repeats = trials.filter(trial => trial.symbol == entry.symbol)
    prove any trial in repeats { trial.response == :color(pick.color) }
  }
}

proof fn few_entries_are_completed(
  entries: [Entry],
  symbols: [Symbol],
  answers: [Answer],
  least: Int,
) {
  require least > 0, entries.strictly_sorted((a, b) => a.symbol < b.symbol)
  require every row in answers {
    if is_color(row) { symbols.has(row.symbol) }
  }

  require every entry in entries {
    every pick in entry.picks { was_chosen(pick, entry.symbol, answers) }
  }

  claim entries.count(entry => entry.picks.size >= least) <= symbols.size

  completed = entries.filter(entry => entry.picks.size >= least)
  prove every entry in entries {
    entry.picks.size == 0 or was_chosen(entry.picks[0], entry.symbol, answers)
  }

  pigeonhole(completed, entry => entry.symbol, symbols)
}
