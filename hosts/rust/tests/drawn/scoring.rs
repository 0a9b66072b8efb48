//! Scores a fold afresh from its question's table, with none of the library's code.
use crate::common::{has_run, run_of};
use crate::questions::Question;
use stet_rnafold::{Fold, LoopKind, Stem};

impl Question {
    /// The pair's place in the table's order, if the pair is allowed.
    pub fn kind(&self, first: usize, last: usize) -> Option<usize> {
        let is_kept = |at| self.keep_unpaired.contains(&at);
        if last <= first + 3 || is_kept(first) || is_kept(last) {
            return None;
        }
        let letters = [first, last].map(|at| self.sequence.as_bytes()[at]);
        [b"AU", b"CG", b"GC", b"UA", b"GU", b"UG"].iter().position(|kind| **kind == letters)
    }

    fn stem_energy(&self, stem: &Stem) -> i64 {
        let kind = |depth| self.kind(stem.outer.first + depth, stem.outer.last - depth).unwrap();
        let stacks: i64 = (1..stem.length).map(|at| self.table.stack[kind(at - 1)][kind(at)]).sum();
        self.table.stem_end[kind(0)] + stacks + self.table.stem_end[kind(stem.length - 1)]
    }

    /// Scores a loop from its runs of unpaired bases, which its inner stems separate.
    pub fn loop_energy(&self, runs: &[usize]) -> (LoopKind, i64) {
        let entry = |list: &[i64], size: usize| list[size.min(list.len() - 1)];
        let (table, unpaired) = (&self.table, runs.iter().sum());
        match *runs {
            [_] => (LoopKind::Hairpin, entry(&table.hairpin, unpaired)),
            [0, _] | [_, 0] => (LoopKind::Bulge, entry(&table.bulge, unpaired)),
            [before, after] => {
                let asymmetry = entry(&table.asymmetry, before.abs_diff(after));
                (LoopKind::Interior, entry(&table.interior, unpaired) + asymmetry)
            }
            _ => {
                let stems = table.multiloop_stem * runs.len() as i64;
                let bases = table.multiloop_base * unpaired as i64;
                (LoopKind::Multiloop, table.multiloop + stems + bases)
            }
        }
    }

    /// Reads the brackets from left to right, and expects the parts that the fold lists.
    pub fn check(&self, fold: &Fold) {
        let mut open = vec![(usize::MAX, vec![0])];
        let mut loops = vec![];
        for (at, partner) in fold.partners.iter().enumerate() {
            match *partner {
                None => *open.last_mut().unwrap().1.last_mut().unwrap() += 1,
                Some(last) if last > at => open.push((at, vec![0])),
                Some(first) => {
                    let (opened, runs) = open.pop().unwrap();
                    assert_eq!((opened, fold.partners[first]), (first, Some(at)));
                    if runs != [0, 0] {
                        loops.push((first, at, runs.iter().sum(), self.loop_energy(&runs)));
                    }
                    open.last_mut().unwrap().1.push(0);
                }
            }
        }
        assert_eq!((fold.partners.len(), open.len()), (self.sequence.len(), 1));

        loops.sort_by_key(|part| part.0);
        let listed = fold.loops.iter().map(|part| {
            (part.closing.first, part.closing.last, part.unpaired, (part.kind, part.energy))
        });
        assert_eq!(listed.collect::<Vec<_>>(), loops);

        let mut total = 0;
        for (stem, closed) in fold.stems.iter().zip(&fold.loops) {
            assert!(has_run(fold, run_of(stem)));
            assert_eq!(stem.outer.first + stem.length - 1, closed.closing.first);
            assert_eq!(stem.energy, self.stem_energy(stem));
            total += stem.energy + closed.energy;
        }
        assert_eq!(fold.stems.iter().map(|stem| stem.length).sum::<usize>(), fold.pairs.len());
        assert_eq!(fold.partners.iter().flatten().count(), 2 * fold.pairs.len());
        assert_eq!(fold.energy, total);
    }
}
