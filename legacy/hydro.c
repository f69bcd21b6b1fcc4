#include "hydro.h"

#include <stddef.h>
#include <stdlib.h>
#include <string.h>

/* The four straight directions come first: E, S, W, N, SE, SW, NW, NE. */
static const int row_step[8] = {0, 1, 0, -1, 1, 1, -1, -1};
static const int column_step[8] = {1, 0, -1, 0, 1, -1, -1, 1};
static const uint8_t direction_code[8] = {1, 4, 16, 64, 2, 8, 32, 128};
static const int opposite[8] = {2, 3, 0, 1, 6, 7, 4, 5};

static ptrdiff_t cell_count(const hydro_grid *grid) {
  return (ptrdiff_t)grid->rows * grid->columns;
}

/* Lists the cell's neighbor in each direction, or -1 where that's off the grid or has no data.
 * Returns true if there's any such gap, which puts the cell on the edge. */
static int find_neighbors(const hydro_grid *grid, ptrdiff_t cell, ptrdiff_t neighbors[8]) {
  ptrdiff_t row = cell / grid->columns, column = cell % grid->columns;
  int is_edge = 0;
  for (int d = 0; d < 8; d++) {
    ptrdiff_t r = row + row_step[d], c = column + column_step[d];
    int has_data = r >= 0 && r < grid->rows && c >= 0 && c < grid->columns &&
                   grid->heights[r * grid->columns + c] != HYDRO_NO_DATA;
    neighbors[d] = has_data ? r * grid->columns + c : -1;
    is_edge |= !has_data;
  }
  return is_edge;
}

/* A binary heap of cells, lowest first. Its owner makes room for every cell of the grid. */
typedef struct {
  int32_t level;
  ptrdiff_t cell;
} heap_item;

typedef struct {
  heap_item *items;
  ptrdiff_t size;
} heap;

static void heap_push(heap *h, heap_item item) {
  ptrdiff_t at = h->size++;
  while (at > 0 && h->items[(at - 1) / 2].level > item.level) {
    h->items[at] = h->items[(at - 1) / 2];
    at = (at - 1) / 2;
  }
  h->items[at] = item;
}

static heap_item heap_pop(heap *h) {
  heap_item lowest = h->items[0], last = h->items[--h->size];
  ptrdiff_t at = 0;
  for (ptrdiff_t child = 1; child < h->size; child = 2 * at + 1) {
    if (child + 1 < h->size && h->items[child + 1].level < h->items[child].level) child++;
    if (h->items[child].level >= last.level) break;
    h->items[at] = h->items[child];
    at = child;
  }
  h->items[at] = last;
  return lowest;
}

/* Priority flood: water rises from the exits, and each cell is raised to the level at which the
 * water first reaches it. */
hydro_status hydro_fill(const hydro_grid *grid, int32_t *filled) {
  ptrdiff_t count = cell_count(grid), neighbors[8];
  heap shore = {calloc(count, sizeof(heap_item)), 0};
  uint8_t *is_reached = calloc(count, 1);
  if (!shore.items || !is_reached) {
    free(shore.items);
    free(is_reached);
    return HYDRO_NO_MEMORY;
  }

  memcpy(filled, grid->heights, count * sizeof *filled);
  for (ptrdiff_t cell = 0; cell < count; cell++) {
    if (filled[cell] == HYDRO_NO_DATA) continue;
    if (grid->is_sink[cell] || find_neighbors(grid, cell, neighbors)) {
      is_reached[cell] = 1;
      heap_push(&shore, (heap_item){filled[cell], cell});
    }
  }

  while (shore.size > 0) {
    heap_item lowest = heap_pop(&shore);
    find_neighbors(grid, lowest.cell, neighbors);
    for (int d = 0; d < 8; d++) {
      ptrdiff_t next = neighbors[d];
      if (next < 0 || is_reached[next]) continue;
      is_reached[next] = 1;
      if (filled[next] < lowest.level) filled[next] = lowest.level;
      heap_push(&shore, (heap_item){filled[next], next});
    }
  }

  free(shore.items);
  free(is_reached);
  return HYDRO_OK;
}

/* Returns the direction that a cell's own neighbors decide, which leaves out flats. */
static uint8_t local_direction(const hydro_grid *grid, ptrdiff_t cell) {
  if (grid->heights[cell] == HYDRO_NO_DATA) return HYDRO_NO_DIRECTION;
  if (grid->is_sink[cell]) return HYDRO_OUTLET;

  ptrdiff_t neighbors[8];
  uint8_t best = find_neighbors(grid, cell, neighbors) ? HYDRO_OUTLET : HYDRO_NO_DIRECTION;
  uint64_t steepest = 0;
  for (int d = 0; d < 8; d++) {
    if (neighbors[d] < 0) continue;
    int64_t drop = (int64_t)grid->heights[cell] - grid->heights[neighbors[d]];
    if (drop <= 0) continue;
    /* A diagonal step is longer by the root of 2, so twice a slope's square is a whole number. */
    uint64_t slope = (uint64_t)drop * drop * (d < 4 ? 2 : 1);
    if (slope > steepest) {
      steepest = slope;
      best = direction_code[d];
    }
  }
  return best;
}

hydro_status hydro_trace(const hydro_grid *grid, uint8_t *directions) {
  ptrdiff_t count = cell_count(grid), neighbors[8], queued = 0;
  ptrdiff_t *queue = calloc(count, sizeof *queue);
  if (!queue) return HYDRO_NO_MEMORY;

  for (ptrdiff_t cell = 0; cell < count; cell++) {
    directions[cell] = local_direction(grid, cell);
    if (directions[cell] != HYDRO_NO_DIRECTION) queue[queued++] = cell;
  }

  /* Spread across each flat, breadth first, from the cells that already have a direction. */
  for (ptrdiff_t at = 0; at < queued; at++) {
    ptrdiff_t cell = queue[at];
    find_neighbors(grid, cell, neighbors);
    for (int d = 0; d < 8; d++) {
      ptrdiff_t next = neighbors[d];
      if (next < 0 || directions[next] != HYDRO_NO_DIRECTION) continue;
      if (grid->heights[next] != grid->heights[cell]) continue;
      directions[next] = direction_code[opposite[d]];
      queue[queued++] = next;
    }
  }

  free(queue);
  return HYDRO_OK;
}
