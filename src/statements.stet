// What a run reports: how each session stands, what was issued, and the deadlines still to come.
import json { Json }
import time { Date }
import ./deadlines { Deadline }
import ./documents { Document }
import ./promises { Withheld }
import ./records { Amount, Name }

pub data Statement {
  date: Date,
  sessions: List<Assessment>,
  issued: List<Document>,  // Only the new ones.
  deadlines: List<Deadline>,
}

pub Statement is Json

pub data Assessment {
  session: Name,
  team: Name,
  verdict: Verdict,
  withheld: List<Withheld>,
  full_cost: Amount?,  // None until the session is over.
  charge: Amount?,     // The total of its open invoice, or zero. None until the session is over.
}

pub type Verdict = not_over | free | chargeable
