stet 20270105-b000e3838
source sha384:36e584ebe9e0131366f23fbdc07205668a610c37573a70f84400f08d2490f984bf4a6ec4c7084d063c79f40a45456a4f

version 5
./alias_table
  (its check supposed facts of unnamed instances)
  AliasTable.boost owes ./alias_table.AliasTable owes ./boost.boosted_weights() owes ./columns.cells_due() owes ./columns.lay_out() owes ./columns.next_heavy() owes ./heavy_set.HeavySet owes ./heavy_set.HeavySet.lights_in() owes ./heavy_set.HeavySet.next() owes ./packed.Format.level() owes ./packed.Format.word() owes ./packed.HeavyCuts.exact_cut() owes ./packed.PackedColumns.quick_index_at() owes ./packed.PackedColumns.unpack() owes ./packed.pack() owes ./packed.sweep()
  AliasTable.deal owes ./alias_table.AliasTable owes ./deck.Deck owes ./deck.Deck.new() owes ./deck.Deck.remove() owes ./heavy_set.HeavySet owes ./running_sums.RunningSums.before()
  AliasTable.draw owes ./alias_table.AliasTable owes ./heavy_set.HeavySet owes ./heavy_set.HeavySet.count_before() owes ./heavy_set.HeavySet.has() owes ./packed.Format.level() owes ./packed.HeavyCuts.exact_cut() owes ./packed.PackedColumns.quick_index_at() owes ./packed.PackedColumns.unpack()
  AliasTable.draw_from_u64s owes ./alias_table.AliasTable owes ./heavy_set.HeavySet owes ./heavy_set.HeavySet.count_before() owes ./heavy_set.HeavySet.has() owes ./packed.Format.level() owes ./packed.HeavyCuts.exact_cut() owes ./packed.PackedColumns.quick_index_at() owes ./packed.PackedColumns.unpack()
  AliasTable.first_not_in_table
  AliasTable.index_at owes ./alias_table.AliasTable owes ./heavy_set.HeavySet owes ./heavy_set.HeavySet.count_before() owes ./heavy_set.HeavySet.has() owes ./packed.Format.level() owes ./packed.HeavyCuts.exact_cut() owes ./packed.PackedColumns.quick_index_at() owes ./packed.PackedColumns.unpack()
  AliasTable.item_at owes ./alias_table.AliasTable owes ./heavy_set.HeavySet owes ./heavy_set.HeavySet.count_before() owes ./heavy_set.HeavySet.has() owes ./packed.Format.level() owes ./packed.HeavyCuts.exact_cut() owes ./packed.PackedColumns.quick_index_at() owes ./packed.PackedColumns.unpack()
  AliasTable.new owes ./alias_table.AliasTable owes ./columns.cells_due() owes ./columns.lay_out() owes ./columns.next_heavy() owes ./heavy_set.HeavySet owes ./heavy_set.HeavySet.lights_in() owes ./heavy_set.HeavySet.next() owes ./packed.Format.level() owes ./packed.Format.word() owes ./packed.pack() owes ./packed.sweep()
  AliasTable.size owes ./alias_table.AliasTable owes ./heavy_set.HeavySet
  BoostError.name#cells
  BoostError.text#meets#Shown
  BoostError.word_#cells
  DealError.name#cells
  DealError.text#meets#Shown
  DealError.word_#cells
  WeightError.name#cells
  WeightError.text#meets#Shown
  WeightError.word_#cells
  ask
  cells_in
  draws_are_exact owes ./alias_table.AliasTable owes ./heavy_set.HeavySet owes ./packed.HeavyCuts.exact_cut() owes ./packed.PackedColumns.quick_index_at() owes ./packed.PackedColumns.unpack()
  picks_are_exact owes ./alias_table.AliasTable owes ./heavy_set.HeavySet
  sum_columns
  u64.word#meets#Word64
./boost
  (its check supposed facts of unnamed instances)
  boosted_weights owes ./boost.boosted_weights()
  boosted_weights never panics owes ./boost.boosted_weights()
  divides_all
  divides_its_multiples
  is_unit
  no_multiplier_is_smaller
  unit_for
  unit_gives_saved_weights
  whole_shares_are_multiples
./columns
  (its check supposed facts of unnamed instances)
  Column.index_at
  Column.index_at never panics
  cells_as_alias
  cells_due owes ./columns.cells_due()
  cells_due never panics owes ./columns.cells_due()
  due
  heavies_add_no_shortfall
  is_exact
  is_exact_so_far
  lay_out owes ./columns.cells_due() owes ./columns.lay_out() owes ./columns.next_heavy()
  lay_out never panics owes ./columns.cells_due() owes ./columns.lay_out() owes ./columns.next_heavy()
  lights_add_no_surplus
  next_heavy owes ./columns.cells_due() owes ./columns.next_heavy()
  shortfall
  some_item_is_heavy
  surplus
  surplus_matches_shortfall
  top_up_light
./deck
  (its check supposed facts of unnamed instances)
  Deck.new owes ./deck.Deck owes ./deck.Deck.new() owes ./deck.Deck.remove() owes ./running_sums.RunningSums.before()
  Deck.new never panics owes ./deck.Deck owes ./deck.Deck.new() owes ./deck.Deck.remove() owes ./running_sums.RunningSums.before()
  Deck.position_at owes ./deck.Deck owes ./running_sums.RunningSums.before()
  Deck.position_at never panics owes ./deck.Deck owes ./running_sums.RunningSums.before()
  Deck.remove owes ./deck.Deck owes ./deck.Deck.remove()
  Deck.remove never panics owes ./deck.Deck owes ./deck.Deck.remove()
  is_aligned
  is_part_of
  is_tree
  removal_adds_to_later_sums
  removed_up_to
  span
  start_of
  step_down
  step_over
  step_up
  sums_are_bounded
./heavy_set
  (its check supposed facts of unnamed instances)
  HeavySet.capacity owes ./heavy_set.HeavySet
  HeavySet.count_before owes ./heavy_set.HeavySet owes ./heavy_set.HeavySet.count_before()
  HeavySet.count_before never panics owes ./heavy_set.HeavySet owes ./heavy_set.HeavySet.count_before()
  HeavySet.describes owes ./heavy_set.HeavySet
  HeavySet.has owes ./heavy_set.HeavySet owes ./heavy_set.HeavySet.has()
  HeavySet.has never panics owes ./heavy_set.HeavySet owes ./heavy_set.HeavySet.has()
  HeavySet.holds owes ./heavy_set.HeavySet
  HeavySet.lights_in owes ./heavy_set.HeavySet owes ./heavy_set.HeavySet.lights_in()
  HeavySet.lights_in never panics owes ./heavy_set.HeavySet owes ./heavy_set.HeavySet.lights_in()
  HeavySet.new owes ./heavy_set.HeavySet
  HeavySet.new never panics owes ./heavy_set.HeavySet
  HeavySet.next owes ./heavy_set.HeavySet owes ./heavy_set.HeavySet.next()
  HeavySet.next never panics owes ./heavy_set.HeavySet owes ./heavy_set.HeavySet.next()
  HeavySet.rank owes ./heavy_set.HeavySet
  at_least
  count_never_falls
  count_one_bit
  has_item
  heavy_count
  is_counted
  lights_are_not_counted
  ones_below
  rank_is_count owes ./heavy_set.HeavySet
./packed
  (its check supposed facts of unnamed instances)
  Format.encodes
  Format.encodes_all
  Format.fits
  Format.level owes ./packed.Format.level()
  Format.new
  Format.word owes ./packed.Format.level() owes ./packed.Format.word()
  HeavyCuts.exact_cut owes ./heavy_set.HeavySet owes ./heavy_set.HeavySet.count_before() owes ./heavy_set.HeavySet.has() owes ./packed.HeavyCuts.exact_cut()
  PackedColumns.can_scale owes ./heavy_set.HeavySet
  PackedColumns.format#default
  PackedColumns.has_words_of_columns owes ./heavy_set.HeavySet
  PackedColumns.is_valid owes ./heavy_set.HeavySet
  PackedColumns.quick_index_at owes ./heavy_set.HeavySet owes ./packed.Format.level() owes ./packed.PackedColumns.quick_index_at()
  PackedColumns.quick_index_at never panics owes ./heavy_set.HeavySet owes ./packed.Format.level() owes ./packed.PackedColumns.quick_index_at()
  PackedColumns.rest#default
  PackedColumns.rounded#default
  PackedColumns.small#default
  PackedColumns.unpack owes ./heavy_set.HeavySet owes ./heavy_set.HeavySet.count_before() owes ./heavy_set.HeavySet.has() owes ./packed.HeavyCuts.exact_cut() owes ./packed.PackedColumns.unpack()
  PackedColumns.unpack never panics owes ./heavy_set.HeavySet owes ./heavy_set.HeavySet.count_before() owes ./heavy_set.HeavySet.has() owes ./packed.HeavyCuts.exact_cut() owes ./packed.PackedColumns.unpack()
  Rest.name#cells
  Rest.word_#cells
  column_fits
  finish_sweep
  has_cuts_so_far
  has_heavy_cuts
  is_small_word
  is_sweeping
  keep_cut
  levels_keep_order
  max_rounded_size
  max_small_size
  max_small_total
  pack owes ./columns.cells_due() owes ./columns.lay_out() owes ./columns.next_heavy() owes ./heavy_set.HeavySet owes ./heavy_set.HeavySet.lights_in() owes ./heavy_set.HeavySet.next() owes ./packed.Format.level() owes ./packed.Format.word() owes ./packed.pack() owes ./packed.sweep()
  pack never panics owes ./columns.cells_due() owes ./columns.lay_out() owes ./columns.next_heavy() owes ./heavy_set.HeavySet owes ./heavy_set.HeavySet.lights_in() owes ./heavy_set.HeavySet.next() owes ./packed.Format.level() owes ./packed.Format.word() owes ./packed.pack() owes ./packed.sweep()
  pack.max_size#default
  skip_heavy_items
  small_column
  small_format
  surplus_has_a_donor owes ./heavy_set.HeavySet
  sweep owes ./columns.cells_due() owes ./heavy_set.HeavySet owes ./heavy_set.HeavySet.lights_in() owes ./heavy_set.HeavySet.next() owes ./packed.Format.level() owes ./packed.Format.word() owes ./packed.sweep()
  top_bits_decide
  top_up_donor
./running_sums
  (its check supposed facts of unnamed instances)
  RunningSums.before owes ./running_sums.RunningSums.before()
  RunningSums.before never panics owes ./running_sums.RunningSums.before()
  RunningSums.describes
  RunningSums.new
  RunningSums.new never panics
  RunningSums.record
  block_size
./saved_boost
  (its check supposed facts of unnamed instances)
  makes_whole
  no_boost_changes_nothing
  nothing_is_rounded
  saved_multiplier
  saved_weights
  shares_of
  sums_keep_the_ratio
./saved_grid
  (its check supposed facts of unnamed instances)
  donor_is_saved
  finished_grid_is_saved
  is_saved_column
  is_saved_grid
  is_saved_so_far
  light_is_saved
  saved_alias
  saved_cut
  saved_index_at
  skipping_is_saved
./saved_picks
  (its check supposed facts of unnamed instances)
  available_weights
  count_picks
  deal_one_more
  is_pick
  pick_is_saved
  saved_bound
  saved_deal
  saved_pick
./search
  (its check supposed facts of unnamed instances)
  first_below
./source_claims
  (its check supposed facts of unnamed instances)
  deal_from_numbers owes ./alias_table.AliasTable owes ./deck.Deck owes ./deck.Deck.new() owes ./deck.Deck.remove() owes ./heavy_set.HeavySet owes ./running_sums.RunningSums.before()
  deal_from_words owes ./alias_table.AliasTable owes ./deck.Deck owes ./deck.Deck.new() owes ./deck.Deck.remove() owes ./heavy_set.HeavySet owes ./running_sums.RunningSums.before()
  deal_reads_words_in_order owes ./alias_table.AliasTable owes ./deck.Deck owes ./deck.Deck.new() owes ./deck.Deck.remove() owes ./heavy_set.HeavySet owes ./running_sums.RunningSums.before()
  draw_from_numbers owes ./alias_table.AliasTable owes ./heavy_set.HeavySet owes ./heavy_set.HeavySet.count_before() owes ./heavy_set.HeavySet.has() owes ./packed.Format.level() owes ./packed.HeavyCuts.exact_cut() owes ./packed.PackedColumns.quick_index_at() owes ./packed.PackedColumns.unpack()
  draw_from_words owes ./alias_table.AliasTable owes ./heavy_set.HeavySet owes ./heavy_set.HeavySet.count_before() owes ./heavy_set.HeavySet.has() owes ./packed.Format.level() owes ./packed.HeavyCuts.exact_cut() owes ./packed.PackedColumns.quick_index_at() owes ./packed.PackedColumns.unpack()
  next_number
  next_word
./uniform
  (its check supposed facts of unnamed instances)
  below
  count_run
  first_accepted
  scale
  scale_is_unbiased
  word_count
  words_form_a_run
