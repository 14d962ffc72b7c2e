// The host for firmware.sh: a chip in memory, and a run that has to fit in 8 KiB.

#include "firmware.h"
#include <assert.h>
#include <stdio.h>
#include <string.h>

enum { blocks = 1024 + 8 + 1, pages = 64, page_size = 4 };

typedef struct {
  bool is_programmed;
  uint8_t contents[page_size];
  firmware_U8Array16 spare;
} Page;

static Page chip[blocks][pages];
static int erasures;
static int changes_left = -1;  // It's negative if no cut is due.

static bool draw_power(void) {
  if (changes_left == 0) return false;
  if (changes_left > 0) changes_left--;
  return true;
}

static Page *page_at(const firmware_Address *at) { return &chip[at->block][at->page]; }

firmware_Geometry firmware_Nand_geometry(void) {
  return (firmware_Geometry){.blocks = blocks, .pages_per_block = pages, .page_size = page_size};
}

void firmware_Nand_read(const firmware_Address *address, firmware_MutableBytes buffer) {
  memcpy(buffer.data, page_at(address)->contents, page_size);
}

bool firmware_Nand_is_programmed(const firmware_Address *address) {
  return page_at(address)->is_programmed;
}

firmware_U8Array16 firmware_Nand_read_spare(const firmware_Address *address) {
  return page_at(address)->spare;
}

void firmware_Nand_program(const firmware_Address *address, firmware_Bytes contents,
                           const firmware_U8Array16 *spare) {
  if (!draw_power()) return;

  Page *page = page_at(address);
  assert(!page->is_programmed);
  page->is_programmed = true;
  memcpy(page->contents, contents.data, page_size);
  page->spare = *spare;
}

void firmware_Nand_copy_page(const firmware_Address *source, const firmware_Address *target,
                             const firmware_U8Array16 *spare) {
  firmware_Nand_program(target, (firmware_Bytes){page_at(source)->contents, page_size}, spare);
}

void firmware_Nand_erase(int64_t block) {
  if (!draw_power()) return;

  memset(chip[block], 0xff, sizeof chip[block]);
  for (int page = 0; page < pages; page++) chip[block][page].is_programmed = false;
  erasures++;
}

// Each way of keeping the card has a `use_card`, which mounts it, writes a sector and reads that.
#ifdef IN_A_STATIC
static firmware_Card card;
enum { static_size = sizeof card };

static bool use_card(int sector, firmware_MutableBytes buffer) {
  firmware_Status status = firmware_Status_wrong_card;
  firmware_Report repair = {0};
  firmware_Card_mount(&status, &repair, &card);
  return status == firmware_Status_mounted &&
         firmware_Card_write(&card, sector, (firmware_Bytes){buffer.data, buffer.size}).kind == 0 &&
         firmware_Card_read(&card, sector, buffer).kind == 0;
}
#else
enum { static_size = 0 };

static bool use_card(int sector, firmware_MutableBytes buffer) {
  return firmware_store(sector, buffer).kind == 0;
}
#endif

// The most stack that a call has taken, even counting the driver's own few bytes.
static int deepest;

// Stores a sector, and returns whether it read back. The stack below this frame is painted first,
// to see how much of it the call uses.
static bool store(int sector, uint8_t byte) {
  enum { painted = 32 * 1024, paint = 0xa5 };
  uint8_t buffer[page_size] = {byte};
  volatile uint8_t *top = __builtin_frame_address(0);

  // The first bytes are this function's own.
  for (int depth = 1024; depth <= painted; depth++) top[-depth] = paint;
  bool is_stored = use_card(sector, (firmware_MutableBytes){buffer, page_size});

  int depth = painted;
  while (top[-depth] == paint) depth--;
  if (depth > deepest) deepest = depth;
  return is_stored && buffer[0] == byte;
}

int main(void) {
  for (int block = 0; block < blocks; block++) firmware_Nand_erase(block);
  erasures = 0;

  for (int sector = 0; sector < 64; sector++) assert(store(sector, 'a'));
  for (int sector = 0; sector < 63; sector++) assert(store(sector, 'b'));

  // This programs its page, and is cut off before the erasure of its promotion.
  changes_left = 1;
  assert(store(63, 'b') && erasures == 0);

  changes_left = -1;
  assert(store(200, 'c') && erasures == 1);

  printf("The deepest call took %d bytes, with the map.\n", static_size + deepest);
  return static_size + deepest < 8192 ? 0 : 1;
}
