// The relay's data. A change runs on a draft, so one that's refused partway leaves no trace.
import server/saved_state
import server/store
import ./dispatch { Dispatch }
import ./lines { Line }
import ./refusal { Refusal }
import ./values { InvoiceKey, LineKey }

// An invoice is finished once its clerk has asked for the review.
pub data Invoice { is_finished: Bool = false }

pub type SessionId = List<u8>

pub type State {
  pub invoices: store.Table<InvoiceKey, Invoice> = store.Table(),
  pub lines: store.Table<LineKey, Line> = store.Table(),
  pub dispatch: Dispatch = Dispatch(),  // This has a job for each unanswered part of a line.
  pub sessions: store.Table<Text, SessionId, store.Unsaved> = store.Table(),  // by person
}

pub State is store.Tables

pub const database = saved_state.Database<State>.new()

pub State is saved_state.Stored {
  fn rules(_before: State, _after: State, edit _tx: saved_state.Tx) {}
}

pub fn State.invoice(self, key: InvoiceKey) -> Invoice {
  @invoices.get(key) else fail Refusal.missing
}
