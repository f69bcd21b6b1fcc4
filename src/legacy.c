// The C side of legacy.stet, which passes each call on to the old module.
// files: legacy
// cc: -Ilegacy legacy/hydro.c
#include "hydro.h"
#include "stet.h"

static hydro_grid borrow_grid(Grid grid) {
  return (hydro_grid){grid.rows, grid.columns, grid.heights.data, grid.is_sink.data};
}

static StetOutcome legacy_fill(Grid grid, StetOutcome ok(I32List result)) {
  hydro_grid borrowed = borrow_grid(grid);
  int32_t *filled = stet_allocate(grid.heights.size * sizeof *filled);
  if (hydro_fill(&borrowed, filled) == HYDRO_NO_MEMORY) return stet_fail("out of memory");
  return ok((I32List){filled, grid.heights.size});
}

static StetOutcome legacy_trace(Grid grid, StetOutcome ok(Bytes result)) {
  hydro_grid borrowed = borrow_grid(grid);
  uint8_t *directions = stet_allocate(grid.heights.size);
  if (hydro_trace(&borrowed, directions) == HYDRO_NO_MEMORY) return stet_fail("out of memory");
  return ok((Bytes){directions, grid.heights.size});
}
