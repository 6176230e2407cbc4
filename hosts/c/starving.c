// For tests. Linked with --wrap for each of these functions, it lets a program make only as many
// allocations as ALLOCATIONS gives, in the environment.
#include <stdbool.h>
#include <stdlib.h>

void *__real_malloc(size_t size);
void *__real_calloc(size_t count, size_t size);
void *__real_realloc(void *block, size_t size);

static bool has_memory(void) {
  static int made;
  return made++ < atoi(getenv("ALLOCATIONS"));
}

void *__wrap_malloc(size_t size) { return has_memory() ? __real_malloc(size) : NULL; }
void *__wrap_calloc(size_t count, size_t size) { return has_memory() ? __real_calloc(count, size) : NULL; }
void *__wrap_realloc(void *block, size_t size) { return has_memory() ? __real_realloc(block, size) : NULL; }
