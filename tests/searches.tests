// Runs either kind of search on a fake campus, for the tests that compare it with something.

import ../core/campus { Campus, Meeting }
import ../core/fake_campus { FakeCampus, Read }
import ../core/search { Options, Pace }
import ../core/survey { Survey }
import ../makeroom { Outcome, find_plans, find_series_plans }

pub type Request = meeting(Meeting) | series(List<Meeting>)

// Returns a search's outcome and its reads, and leaves the campus as it was. With no pace, it calls
// the library as a service would.
pub fn run_search(
  campus: FakeCampus,
  request: Request,
  options: Options,
  pace: Pace?,
) -> (Outcome, List<Read>) {
  var service = copy campus
  outcome = with Campus = edit service {
    if pace is some(given) {
      search_at(given, request, options)
    } else {
      match request {
        :meeting(wanted) => find_plans(0, wanted, options)
        :series(dates) => find_series_plans(0, dates, options)
      }
    }
  }

  (outcome, service.reads)
}

// The library's exports take no pace, so this calls the search behind them. It has to finish.
fn search_at(pace: Pace, request: Request, options: Options) -> Outcome {
  var survey = match request {
    :meeting(wanted) => Survey.new(0, wanted.span)
    :series(dates) => Survey.for_series(0, dates)
  }

  found = match request {
    :meeting(wanted) => search.best_plans(wanted, options, edit survey, pace)
    :series(dates) => search.best_series_plans(dates, options, edit survey, pace)
  }

  expect not found.ran_out_of_steps
  Outcome { plans: found.plans, gaps: survey.gaps, trouble: found.trouble }
}

// Returns a pace at which even a small campus has its drafts split and its rounds paused.
pub fn hasty_pace(seed: Int) -> Pace {
  Pace {
    long_turn: [1 + seed % 70, 1_000_000][seed / 4 % 2],
    short_turn: 1 + seed % 40,
    part_turn: [1 + seed % 50, 1_000_000][seed / 8 % 2],
    patience: 0,
  }
}

// Some campuses, and how to search them. A test lists a batch for each combination that it tries.
pub data Batch {
  seed_count: Int,
  // Each campus is searched with each of these as `max_plans`.
  plan_counts: List<Int>,
  // The campuses prefer these in turn.
  buildings: List<Text> = [""],
  is_hasty: Bool = false,
}

pub fn Batch.building(self, seed: Int) -> Text { @buildings[seed % @buildings.size] }

pub fn Batch.pace(self, seed: Int) -> Pace? {
  if @is_hasty { hasty_pace(seed) } else { none }
}
