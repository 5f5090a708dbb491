//! Compares two times. `--nocapture` shows them.
use std::time::{Duration, Instant};

/// Says whether `work` takes less than `factor` times as long as `baseline`. The machine may be
/// busy, so it only has to do so in one of the `tries`.
pub fn takes_under(
    label: &str,
    factor: u32,
    tries: usize,
    baseline: impl Fn(),
    work: impl Fn(),
) -> bool {
    (0..tries).any(|_| {
        let (baseline, work) = (time(&baseline), time(&work));
        println!("{label}: {work:?}, against {baseline:?}");
        work < baseline * factor
    })
}

fn time(work: impl Fn()) -> Duration {
    let start = Instant::now();
    work();
    start.elapsed()
}
