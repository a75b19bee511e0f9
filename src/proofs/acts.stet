// A write or a move, so that one proof can be about both.
part of setting_tree

// `by` is none for the employee.
pub data Act { scope: Scope, kind: ActKind, by: EditId? }
pub type ActKind = replace(top: Pointer, wanted: Document) | move(Move)

fn Settings.act(edit self, act: Act) -> Changes {
  claim if fails { identical(self, old self) }
  claim if succeeds {
    @differs_just_by(old self, result, act.by)
      and is_from_a_tree(result)
      and @notes_kept(old self, result, act.by)
      and @notes_turn(old self, result, act.by)
  }

  match act.kind {
    :replace(top, wanted) => @replace(act.scope, top, wanted, act.by)
    :move(move) => {
      id = act.by else fail Refusal.outside_grant  // Only technicians move things.
      @move(act.scope, move, id)
    }
  }
}

spec fn Settings.objection_to_act(self, act: Act) -> Refusal? {
  match act.kind {
    :replace(top, wanted) => @objection(act.scope, top, wanted)
    :move(move) => @objection_to(act.scope, move)
  }
}

spec fn Settings.is_act_plan(self, act: Act, changes: Changes) -> Bool {
  match act.kind {
    :replace(top, wanted) => @is_plan(act.scope, top, wanted, changes)
    :move(move) => @is_move_plan(act.scope, move, changes)
  }
}

// Returns none if there's an objection.
fn Settings.plan_act(self, act: Act) -> Changes? {
  match act.kind {
    :replace(top, wanted) => @plan(act.scope, top, wanted) catch _ { return none }
    :move(move) => @plan_move(act.scope, move) catch _ { return none }
  }
}
