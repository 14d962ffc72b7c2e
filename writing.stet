// Writes a sector, either in its own position at home or in a log's next page.

part of layout

// Whether nothing at or after a sector's position has been written, so that its page at home can be
// programmed.
pub fn Layout.fits_at_home<blocks, pages, logs>(self, sector: Size) -> Bool {
  require sector < blocks * pages
  proved require @is_valid()
  claim if result and @chip.is_truthful { @latest_write(sector) is none }

  proof nothing_past_extent(self, sector / pages, 0)
  sector % pages >= @logical_blocks[sector / pages].extent
}

pub fn Layout.write_at_home<blocks, pages, logs>(edit self, sector: Size, contents: [u8]) {
  require sector < blocks * pages
  proved require @is_valid(), @fits_at_home(sector)
  claim @is_valid() and @has_one_more_write(sector, contents, old self)
  claim identical(@log_blocks, old @log_blocks)
  claim Flash.program.calls.size == 1

  tag = @new_tag(sector / pages, none)
  @chip.program(@home_address(sector), contents, tag)
  @note_write(sector, contents, true)
  proof all_stay_in_logs(old self, self)
}

pub fn Layout.append<blocks, pages, logs>(edit self, log: Size, sector: Size, contents: [u8]) {
  require log < logs, sector < blocks * pages
  proved require not @log_blocks[log].is_full(), @is_valid()
  claim @is_valid() and @has_one_more_write(sector, contents, old self)
  claim @has_appended(log, sector, old self)
  claim Flash.program.calls.size == 1

  is_first = @map_to_log(log, sector) and not @chip.is_programmed(@home_address(sector))
  prove if @chip.is_truthful { is_first == ((old self).latest_write(sector) is none) }
  tag = @new_tag(sector / pages, LogEntry { log: u16(log), position: u8(sector % pages) })
  address = Address { block: @log_blocks[log].home, page: @log_blocks[log].size - 1 }
  @chip.program(address, contents, tag)
  @note_write(sector, contents, is_first)
  proof log_write_keeps_latest(old self, self, log, sector, contents)
}

// Returns the spare bytes for a page of a block that's newer than all those before it.
inline fn Layout.new_tag<blocks, pages, logs>(edit self, block: Size, entry: LogEntry?) -> Spare {
  require block < blocks

  tag = Tag { stamp: @next_stamp, block: u16(block), entry }
  @next_stamp = stamp_after(@next_stamp)
  tag.encode<blocks, logs>()
}

// Maps a sector to a log's next page. Returns true if it wasn't in any log before.
inline fn Layout.map_to_log<blocks, pages, logs>(edit self, log: Size, sector: Size) -> Bool {
  require log < logs, sector < blocks * pages
  proved require not @log_blocks[log].is_full(), @is_consistent()
  claim @has_mapped(log, sector, old self) and result == not (old self).is_in_a_log(sector)
  claim every block in 0..blocks {
    @logged.has(block) == (block == sector / pages or (old @logged).has(block))
  }

  claim @has_appended(log, sector, old self)
    and @log_blocks[log].home == (old @log_blocks)[log].home

  earlier = @find_in_logs(sector)
  if earlier is some((old_log, old_page)) { @log_blocks[old_log].supersede(old_page) }
  _ = @log_blocks[log].append(sector)
  @logged.add(sector / pages)
  earlier is none
}

// Brings a block's extent and count up to date with a write, which may be its sector's first.
inline fn Layout.note_write<blocks, pages, logs>(
  edit self,
  sector: Size,
  contents: [u8],
  is_first: Bool,
) {
  require sector < blocks * pages
  proved require @counts_are_right()
  proved require if @chip.is_truthful { is_first == (@latest_write(sector) is none) }
  claim @has_one_more_write(sector, contents, old self) and @counts_are_right()
  claim every block in 0..blocks {
    before = (old @logical_blocks)[block]
    @logical_blocks[block].home == before.home
      and @logical_blocks[block].extent
        == max(before.extent, if block == sector / pages { sector % pages + 1 } else { 0 })
  }

  claim @has_noted(sector, contents, old self)

  block = sector / pages
  position = sector % pages
  @latest = proof_only(@latest.with_item_at(block, @latest[block].with_item_at(position, contents)))

  edit logical = @logical_blocks[block]
  logical.extent = max(logical.extent, u8(position + 1))

  // Only a chip that misreports its pages could have more first writes than a block has sectors.
  if is_first and logical.written < pages { logical.written += 1 }
}
