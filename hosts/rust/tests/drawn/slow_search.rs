//! Finds the lowest energy that a fold can have, with none of the library's code.
use crate::questions::Question;

impl Question {
    /// The lowest energy of a fold with no banned pair.
    pub fn lowest_energy(&self, banned: &[(usize, usize)]) -> i64 {
        self.lowest_total(|first, last| (!banned.contains(&(first, last))).then_some(0))
    }

    /// The same, where `extra` adds to each pair's energy, or bans the pair. It tries every pair
    /// inside every other, with none of the library's short cuts for large loops.
    pub fn lowest_total(&self, extra: impl Fn(usize, usize) -> Option<i64>) -> i64 {
        const NO_FOLD: i64 = 1 << 50;
        let (table, size) = (&self.table, self.sequence.len());

        // By first position: each pair's last, and the energy of a stem that starts with the pair.
        let mut stems: Vec<Vec<(usize, i64)>> = vec![vec![]; size];
        // `[from][to]` as part of a multiloop, with at least one stem and with at least two.
        let mut one = vec![vec![NO_FOLD; size + 1]; size + 1];
        let mut two = one.clone();
        let mut exterior = vec![0; size + 1];

        for first in (0..size).rev() {
            for last in first..size {
                let Some(kind) = self.kind(first, last) else { continue };
                let Some(extra) = extra(first, last) else { continue };
                let multiloop = table.multiloop + table.multiloop_stem + two[first + 1][last];
                let mut inside = multiloop.min(self.loop_energy(&[last - first - 1]).1);
                for (inner_first, inner_stems) in (first + 1..last).zip(&stems[first + 1..]) {
                    for &(inner_last, inner) in inner_stems.iter().take_while(|stem| stem.0 < last)
                    {
                        let runs = [inner_first - first - 1, last - inner_last - 1];
                        let between = if runs == [0, 0] {
                            // A stack takes the place of the two ends that meet.
                            let inner_kind = self.kind(inner_first, inner_last).unwrap();
                            table.stack[kind][inner_kind]
                                - table.stem_end[kind]
                                - table.stem_end[inner_kind]
                        } else {
                            self.loop_energy(&runs).1
                        };
                        inside = inside.min(between + inner);
                    }
                }
                stems[first].push((last, inside + 2 * table.stem_end[kind] + extra));
            }

            for to in first + 1..=size {
                let mut lone = one[first + 1][to] + table.multiloop_base;
                let mut forked = two[first + 1][to] + table.multiloop_base;
                for &(last, stem) in stems[first].iter().take_while(|stem| stem.0 < to) {
                    let branch = stem + table.multiloop_stem;
                    lone = lone.min(branch + (to - last - 1) as i64 * table.multiloop_base);
                    forked = forked.min(branch + one[last + 1][to]);
                }
                (one[first][to], two[first][to]) = (lone.min(forked), forked);
            }

            let paired = stems[first].iter().map(|&(last, stem)| stem + exterior[last + 1]);
            exterior[first] = paired.fold(exterior[first + 1], i64::min);
        }
        exterior[0]
    }
}
