// Why a sign's rules hold, where the prover needs to be told.
part of signs

proof fn precedes_changes(messages: [Batch], heard: [Batch], changes: Batch) {
  require all_precede(heard, changes), every message in messages { is_from(message, heard) }
  claim all_precede(messages, changes)
}

proof fn closures_stay_new(after: [Batch], before: [Batch], changes: Batch, sent: [Batch]) {
  require all_precede(sent, changes), every message in before { has_new_closure(message, sent) }
  require every i in 0..after.size {
    (any lift: Lift {
      says_closed(changes, lift) and says(after[i], lift, changes[lift].line, :closed)
    }) or (i < before.size and batches.keeps_closures(after[i], before[i]))
  }

  claim every message in after { has_new_closure(message, sent) }
}
