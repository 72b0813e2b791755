// Short ways to write the values that tests need.
import ./wall { Minute, Span, WallTime }
import ./week { WeekTime, Window }

pub fn wall_time(text: Str) -> WallTime { WallTime.read(text) else panic("a test's time is valid") }

pub fn at(text: Str) -> Minute { wall_time(text).minute }

pub fn span(from: Str, until: Str) -> Span {
  Span { from: wall_time(from), until: wall_time(until) }
}

pub fn window(from: Str, until: Str) -> Window {
  Window { from: week_time(from), until: week_time(until) }
}

fn week_time(text: Str) -> WeekTime { WeekTime.read(text) else panic("a test's time is valid") }
