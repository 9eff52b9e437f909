// Measures the stack that a sort uses, and checks it against what README.md says.
//
// Each sort runs on a thread whose stack was filled with a pattern, and the lowest byte that has
// changed shows how deep it went. test/stack.sh builds this with bench/stack.stet.
// With the argument "layout", it sorts the same records by a layout.
#include "stack.h"
#include <pthread.h>
#include <stdio.h>
#include <stdlib.h>
#include <string.h>

enum { stack_size = 4 << 20, pattern = 0xa5, max_buffer = 48 << 20, KiB = 1 << 10, MiB = 1 << 20 };

static _Alignas(4096) uint8_t thread_stack[stack_size];
static uint8_t buffer[max_buffer], scratch[64 * KiB];
static size_t buffer_size, scratch_size, prefix_size;
static uint8_t *top;
static int64_t moved;
static bool has_layout, has_failed;

static uint32_t below(uint32_t limit) {
  static uint64_t state = 1;
  state = state * 6364136223846793005u + 1442695040888963407u;
  return (state >> 32) % limit;
}

static void put_le(uint32_t value, size_t size) {
  for (size_t i = 0; i < size; i++) buffer[buffer_size++] = value >> 8 * i;
}

static void put_record(uint32_t id, uint32_t length) {
  put_le(length, prefix_size);
  put_le(id, 4);
  buffer_size += length - 4;
}

static void start_buffer(size_t new_prefix_size) {
  prefix_size = new_prefix_size;
  buffer_size = 0;
}

// The same mix of sizes as in bench/messages.stet, with random ids.
static void put_messages(size_t size) {
  while (buffer_size < size) {
    uint32_t length =
        below(5000) == 0 ? 8 * KiB + below(52 * KiB) : 8 + below(below(100) == 0 ? 1493 : 113);
    put_record(below(UINT32_MAX), length);
  }
}

// A few batches, each with its own count, sizes, range of ids and order, as in bench/lopsided.stet.
// The last record is the lowest, so there's always something to move.
static void put_random_shape(void) {
  for (uint32_t batches = 2 + below(6); batches > 0; batches--) {
    uint32_t length = 1 << (below(2) == 0 ? 2 + below(7) : 9 + below(13));
    uint32_t count = 1 + below(1 + (1 << (10 + below(11))) / length);
    uint32_t lowest = 1 + (below(3) << 20), range = 1 << below(23), order = below(4);
    for (uint32_t i = 0; i < count; i++) {
      uint32_t rising = (uint64_t)range * i / count;
      uint32_t id = order == 0 ? below(range) : order == 1 ? range - rising : rising;
      put_record(lowest + id, length + below(length));
    }
  }

  put_record(0, 4);
}

// Some records with the same id and length.
typedef struct {
  uint32_t count, id, length;
} Batch;

static void put_batches(const Batch *batches, size_t count) {
  start_buffer(4);
  for (size_t i = 0; i < count; i++) {
    for (uint32_t k = 0; k < batches[i].count; k++) put_record(batches[i].id, batches[i].length);
  }
}

static void *run_sort(void *unused) {
  stack_MutableBytes records = {buffer, buffer_size}, spare = {scratch, scratch_size};
  top = __builtin_frame_address(0);
  moved = has_layout         ? stack_by_layout(records, prefix_size == 4, spare)
          : prefix_size == 2 ? stack_by_id(records, spare)
                             : stack_by_long_id(records, spare);
  return unused;
}

static size_t stack_used(size_t new_scratch_size) {
  scratch_size = new_scratch_size;
  memset(thread_stack, pattern, stack_size);
  pthread_attr_t options;
  pthread_t thread;
  if (pthread_attr_init(&options) || pthread_attr_setstack(&options, thread_stack, stack_size) ||
      pthread_create(&thread, &options, run_sort, NULL) || pthread_join(thread, NULL) || moved <= 0) {
    puts("the sort didn't run");
    exit(1);
  }

  uint8_t *lowest = thread_stack;
  while (*lowest == pattern) lowest++;
  return top - lowest;
}

static void check(const char *title, size_t new_scratch_size, size_t limit) {
  size_t used = stack_used(new_scratch_size);
  printf("%s, %zu KiB with %zu bytes of scratch: %zu bytes of stack, of %zu allowed\n", title,
         buffer_size / KiB, new_scratch_size, used, limit);
  has_failed |= used >= limit;
}

// README.md's bound, less the 4 KiB that's needed if five lists of marks nest in a small merge.
static size_t logarithmic_limit(void) {
  size_t limit = 2 * KiB;
  for (size_t size = KiB; size < buffer_size; size *= 2) limit += 384;
  return limit;
}

int main(int argc, char **argv) {
  has_layout = argc > 1 && strcmp(argv[1], "layout") == 0;

  // The process's first call also sets up the C library's heap, to ask where the thread's stack is.
  start_buffer(2);
  put_messages(KiB);
  stack_used(0);

  const size_t sizes[] = {64 * KiB, MiB, 32 * MiB}, scratch_sizes[] = {512, 4 * KiB, 64 * KiB};
  const size_t counts[] = {256, 16, 1};
  for (int i = 0; i < 3; i++) {
    for (size_t count = 0; count < counts[i]; count++) {
      start_buffer(2);
      put_messages(sizes[i]);
      check("random ids", scratch_sizes[i], 4 * KiB);
    }
  }

  for (size_t size = 16 * KiB; size <= 16 * MiB; size *= 4) {
    start_buffer(4);
    put_messages(size);
    check("random ids", 0, logarithmic_limit());

    start_buffer(4);
    for (uint32_t id = UINT32_MAX; buffer_size < size; id--) put_record(id, 4);
    check("falling ids", 0, logarithmic_limit());

    start_buffer(4);
    put_record(UINT32_MAX, 2 * size);
    for (uint32_t id = 0; id < size / 160; id++) put_record(id, 24);
    check("a huge record that goes last", 512, logarithmic_limit());

    start_buffer(4);
    for (uint32_t id = 1; id < size / 160; id++) put_record(id, 24);
    put_record(0, 2 * size);
    check("a huge record that goes first", 512, logarithmic_limit());

    start_buffer(4);
    for (size_t length = size; length > 4; length /= 2) {
      put_record(below(UINT32_MAX), length);
      for (int i = 0; i < 500; i++) put_record(below(UINT32_MAX), 8);
    }
    check("records that halve in size", 0, logarithmic_limit());
  }

  // A merge that closes in on a huge record makes a list of marks at each step, and these nest.
  const size_t small_scratch_sizes[] = {0, 300, 512, 2000};
  for (int shape = 0; shape < 3000; shape++) {
    start_buffer(4);
    put_random_shape();
    check("a random shape", small_scratch_sizes[below(4)], logarithmic_limit() + 4 * KiB);
  }

  // Two sorted runs, in which cut after cut leaves a huge record with too few marks.
  const Batch few_marks[] = {
      {1, 5, 4},     {1, 6, 7024},  {1, 7, 246},   {1, 8, 5043},   {1, 11, 73337}, {21, 12, 33144},
      {1, 1, 59230}, {12, 2, 6290}, {1, 3, 6153},  {1, 9, 694250}, {1, 10, 10748}, {16, 13, 4228},
  };
  put_batches(few_marks, sizeof few_marks / sizeof *few_marks);
  check("cuts that leave few marks", 0, logarithmic_limit() + 4 * KiB);

  return has_failed;
}
