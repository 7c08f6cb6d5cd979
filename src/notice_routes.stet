// The list of notices that staff may deliver today.
import json { Json }
import server/http { Request, Staff }
import server/verbs { Verbs }
import ./policy { Step }
import ./site_clock
import ./state { database }

pub fn add_routes(edit router: http.Router<Text>) {
  router.read("GET /notices-due", list_notices_due)
}

data NoticeDue {
  rental: Text,
  tenant: Text,
  unit: Text,
  step: Step,
  overdue_cents: Int,
  waiting_days: Int,
}

data NoticesDue is Json { notices: List<NoticeDue> }

fn list_notices_due(_: Staff<Text>, request: Request) -> NoticesDue {
  today = site_clock.today()
  database.read(request, state => {
    policy = state.policy_since(today)
    var notices = List<NoticeDue>()
    for row in state.rentals.all_by(it => it.occupied_unit) {
      rental = row.value()
      step = rental.account.notice_due(policy, today) else continue
      notices.push(NoticeDue {
        rental: row.key(),
        tenant: rental.tenant,
        unit: rental.unit,
        step,
        overdue_cents: rental.account.overdue(today),
        waiting_days: policy.rule_for(step).waiting_days,
      })
    }

    NoticesDue { notices }
  })
}
