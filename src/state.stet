// The stored data, and the rules that every change to it follows.
import server/saved_state { Tx }
import server/store
import ./access { Role }
import ./site { Point, Unit }

pub type State {
  pub points: store.Table<Text, Point> = store.Table(),
  pub units: store.Table<Text, Unit> = store.Table(),
}

pub State is store.Tables

pub const database = saved_state.Database<State>.new()

pub State is saved_state.Stored {
  fn rules(before: State, after: State, edit tx: Tx) {
    State { points, units } = after

    is_site_unchanged = points.all_changes(before.points, (_, _, _) => false)
      and units.all_changes(before.units, (_, _, _) => false)
    tx.guard_rule(
      "only the owner changes the site",
      tx.role == Role.owner.rank or is_site_unchanged,
    )
  }
}
