fn said(wanted: Goal, is_won: Bool, reached: Int, tiles_used: Int) -> Text {
  given = Verdict { goal: wanted, is_won, figure: reached, tiles_used, hops_by_column: [] }
  "{outcome(given)}. {figure(given)}"
}

test said {
  :no_hops, false, 1, 3              => "Not yet. 1 hop"
  :no_hops, true, 0, 1               => "Won with 1 tile. No hops"
  :heavy_lid_reaches(6), false, 7, 9 => "Not yet. Highest 130 kg lid: 0.7 tiles"
  :heavy_lid_reaches(6), true, 60, 9 => "Won with 9 tiles. Highest 130 kg lid: 6.0 tiles"
  :in_turn(4), false, 3, 28          => "Not yet. Best run: 3 in turn"
  :in_turn(4), true, 4, 28           => "Won with 28 tiles. Best run: 4 in turn"
}
