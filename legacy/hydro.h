/* hydro: the researchers' module for filling hollows and tracing flow on an elevation grid. */
#ifndef HYDRO_H
#define HYDRO_H

#include <stdint.h>

#define HYDRO_NO_DATA INT32_MIN

/* Every array has rows * columns items, row by row from the north-west corner. Water may leave the
 * grid at a sink, on the border, or beside a cell whose height is HYDRO_NO_DATA. No two other
 * heights may be more than 3,000,000,000 apart. */
typedef struct {
  int rows, columns;
  const int32_t *heights;
  const uint8_t *is_sink;
} hydro_grid;

typedef enum { HYDRO_OK, HYDRO_NO_MEMORY } hydro_status;

/* Writes the grid's heights to `filled`, with every hollow raised to the level where it spills. */
hydro_status hydro_fill(const hydro_grid *grid, int32_t *filled);

/* Directions are ESRI's codes, from 1 for east, doubling clockwise to 128 for north-east. */
#define HYDRO_OUTLET 0         /* The water leaves the grid here. */
#define HYDRO_NO_DIRECTION 255 /* The cell has no data, or is at the bottom of a hollow. */

/* Writes the direction in which each cell's water flows. A sink is an outlet. Any other cell takes
 * its steepest way down. If it has none, a cell on the edge is an outlet, and the rest cross their
 * flat to its nearest way out. */
hydro_status hydro_trace(const hydro_grid *grid, uint8_t *directions);

#endif
