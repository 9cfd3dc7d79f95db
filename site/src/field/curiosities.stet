// Spells to try in the open field. Both columns are in the letters of notation.stet.

pub table Curiosity | title: Str             | start: Str       | spell: Str {
  fibonacci         | "Fibonacci’s flock"    | "cd"             | "cd-dhc.ch-dc.c-r.dr-rd.hr-rh.r-c"
  hailstones        | "Hailstone ducks"      | "cddddddd"       | "cdd-hc.cd-gdd.c-r.hg-gddd.g-c.hr-rd.r-c"
  sorting           | "Pecking order"        | "pgmhdpmghdgphd" | "hd-dh.gd-dg.gh-hg.md-dm.mh-hm.mg-gm.pd-dp.ph-hp.pg-gp.pm-mp"
  geese             | "Six geese a-doubling" | "ggggggd"        | "gd-ddg.g-"
}
