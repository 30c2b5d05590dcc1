// The replies that list things. Each is "OK n", followed by n lines.
import ./state { State }

fn listing(rows: [Text]) -> Text { "OK {rows.size}" + rows.map(row => "\n{row}").join("") }

pub fn sessions(state: State) -> Text {
  listing(state.sessions.all().to_list().map(((engineer, session)) => {
    "{engineer} points={session.total.points} amount={session.total.amount} last={session.last_command}"
  }))
}
