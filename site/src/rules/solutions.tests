// A solution in par for each puzzle. These are only in the tests, so the page doesn't give them
// away.
import ./puzzles { Puzzle }

pub table solution(puzzle: Puzzle) -> Str {
  :hens      => "h-d"
  :ducks     => "dd-d"
  :influence => "dh-dd.hd-dd"
  :sorting   => "hd-dh"
  :goose     => "d-g.h-g.gg-g"
  :doubling  => "gd-ddg.g-"
  :moose     => "m-hhh.h-dd"
  :friends   => "dd-d.dh-d.hd-h.hh-h"
  :queue     => "cdd-dcd.cdh-hcd.chd-dch.chh-hch.c-"
  :cat       => "d-.h-.cc-c.rr-r"
  :ratter    => "cr-c.rc-r.cd-dc.rd-dr"
  :times     => "r-c.ch-hdc.cd-dc.c-.h-"
  :eggs      => "gd-hg.gh-dg.g-"
  :election  => "dh-.hd-.dd-d.hh-h"
  :leader    => "gdh-gd.ghd-gh.gdd-dgd.ghh-hgh.g-"
  :reversal  => "r-c.mdd-dmd.mdh-hmd.mhd-dmh.mhh-hmh.cd-cmd.ch-cmh.c-.m-"
}
