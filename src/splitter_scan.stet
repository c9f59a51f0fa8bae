// Drives the scanner toward the front piece's end, and gives the piece its shape at each fault.

part of splitter

// Takes one step toward the front piece's end. Returns false if the input has run out.
inline fn Splitter.scan_further(edit self, is_searching: Bool) -> Bool {
  proved require @is_valid() and @knows_mark() and not @has_ending() and not @starts_comment()
  claim @is_valid() and (is_searching or not @gave_up())
  claim result or @holds_one_piece_at_most()
  claim if result {
    @steps_left() < (old self).steps_left()
  } else {
    not @gave_up() and (not @is_finished or @start == @input().size)
  }

  scanned = @scanner.offset
  if @scanner.fault is some(:stray_quote(at)) {
    @pass_stray_quote(at, is_searching)
  } else if @scanner.fault is some(:trailing_text(at)) {
    proof field_start_is_true(self)
    @break_field(:text_after_quote(at))
  } else if @max_record_bytes is some(limit) and scanned - @text_start() > limit {
    proof field_start_is_true(self)
    (@shape, @searched_to) = (:overlong(limit), @field_start())
  } else if scanned < @received() {
    @scan_ahead()
  } else if not @is_finished or @start == scanned {
    return false
  } else if @scanner.is_in_quotes() {
    proof field_start_is_true(self)
    @break_field(:unclosed_quote(@field_start()))
  } else {
    @end_last_row()
  }

  true
}

inline fn Splitter.pass_stray_quote(edit self, at: Int, is_searching: Bool) {
  proved require @is_valid() and not @has_ending() and @scanner.fault == :stray_quote(at)
  proved require @knows_mark() and not @starts_comment()
  claim @is_valid() and (is_searching or not @gave_up()) and @steps_left() < (old self).steps_left()

  proof {
    open(self)
    field_start_is_true(self)
  }

  if is_searching { @break_field(:stray_quote(at)) }
  if @shape is :sound { @shape = :stray_quote(at) }
  @scanner.pass_stray_quote()
  (@first_stray, @strays_end) = (proof_only(@first_stray else at), proof_only(at + 1))
  proof scanner.same_counts(old @scanner.text, @scanner.text, at, @scanner.front_cut())
  prove @scans_input()
  prove @is_in_bounds() and @knows_start() and @is_in_step() and @has_true_shape()
}

inline fn Splitter.scan_ahead(edit self) {
  proved require @can_scan() and @scanner.offset < @input().size
  claim @is_valid() and @steps_left() < (old self).steps_left()

  proof {
    open(self)
    scanner.about_scanner(@scanner)
  }

  scanned = @scanner.offset
  stop = min(@horizon(), scanned + @scan_size)
  @scan_size = min(2 * @scan_size, max_scan_size)
  @scanner.scan(@buffer.bytes_and_spare(scanned), stop - scanned)
  proof scan_goes_on(old @scanner, @scanner)
  prove @scans_input()
  prove @is_in_bounds() and @knows_start() and @is_in_step() and @has_true_shape()
}

spec fn Splitter.can_scan(self) -> Bool {
  @is_valid()
    and @knows_mark()
    and not @has_ending()
    and @scanner.fault is none
    and not @exceeds_limit(@scanner.offset - @text_start())
}

inline fn Splitter.end_last_row(edit self) {
  proved require @can_scan() and @is_finished and not @scanner.text.in_quotes(@scanner.offset)
  proved require @start < @scanner.offset and @scanner.offset == @input().size
  claim @is_valid() and @has_ending()

  proof {
    open(self)
    last_row_is_open(self)
  }

  @scanner.end_last_row()
  proof scan_goes_on(old @scanner, @scanner)
  prove @scans_input()
  prove @is_in_bounds() and @knows_start() and @is_in_step() and @has_true_shape()
}

spec fn Splitter.is_in_a_field(self) -> Bool {
  @scanner.is_valid() and not @scanner.has_row() and not @scanner.is_closed
}

// Where the field that's being scanned starts.
fn Splitter.field_start(self) -> Int {
  proved require @is_in_a_field()

  @scanner.last_separator().map(at => at + 1) else @text_start()
}

fn Splitter.break_field(edit self, reason: Reason) {
  proved require @is_in_a_field()

  @searched_to = @field_start()
  @shape = :broken(BrokenField { start: @searched_to, reason })
}
