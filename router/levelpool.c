/*
 * levelpool [--] STORAGE OUTFLOW INFLOW START_LEVEL
 *
 * Routes an inflow hydrograph through a reservoir by the level-pool (storage indication) method.
 * Over a step of dt seconds, with inflow I, outflow O and storage S, continuity gives
 *
 *     2 S2 / dt + O2  =  I1 + I2 + 2 S1 / dt - O1
 *
 * The left side, the "indication", rises with the level, so the tables give the level from it.
 *
 * It prints "SECONDS LEVEL" for each time in the hydrograph, and then "END COUNT". Output without
 * that last line was cut short. README.md describes the input files. This is ANSI C (C89).
 */
#include <ctype.h>
#include <math.h>
#include <stdio.h>
#include <stdlib.h>
#include <string.h>

#define MAX_LINE 256   /* not counting a comment */
#define MAX_EXACT 1e15 /* a double holds every whole number up to here */

struct input { FILE *file; const char *name; long line; };
struct row { double level, value; };
struct table { struct row *rows; size_t count; };

static void die(const char *message)
{
    fprintf(stderr, "levelpool: %s\n", message);
    exit(1);
}

static void reject(const struct input *in, const char *message)
{
    fprintf(stderr, "levelpool: %s:%ld: %s\n", in->name, in->line, message);
    exit(1);
}

static struct input open_input(const char *name)
{
    struct input in;
    in.name = name;
    in.line = 0;
    in.file = fopen(name, "r");
    if (in.file == NULL) {
        fputs("levelpool: ", stderr);
        perror(name);
        exit(1);
    }
    return in;
}

/* Reads a line, without its comment. Returns 0 at the end of the file. */
static int read_line(struct input *in, char text[MAX_LINE])
{
    size_t size = 0;
    int in_comment = 0, c = getc(in->file);
    if (c == EOF && !ferror(in->file)) return 0;

    in->line++;
    for (; c != '\n'; c = getc(in->file)) {
        if (ferror(in->file)) reject(in, "the file can't be read");
        /* Otherwise a flow of 950 that was cut to 9 would pass for a whole one. */
        if (c == EOF) reject(in, "the last line has no line ending, so it may be cut short");
        if (c == '\0') reject(in, "this isn't text");
        if (c == '#') in_comment = 1;
        if (in_comment) continue;
        if (size == MAX_LINE - 1) reject(in, "the line is too long");
        text[size++] = (char)c;
    }
    text[size] = '\0';
    return 1;
}

static int is_blank(const char *text)
{
    while (isspace((unsigned char)*text)) text++;
    return *text == '\0';
}

/* Returns 0 unless the text is exactly `count` finite numbers, with spaces between them. */
static int parse_numbers(const char *text, double *numbers, int count)
{
    int i;
    for (i = 0; i < count; i++) {
        char *end;
        numbers[i] = strtod(text, &end);
        if (end == text || !(fabs(numbers[i]) < HUGE_VAL)) return 0;
        if (*end != '\0' && !isspace((unsigned char)*end)) return 0;
        text = end;
    }
    return is_blank(text);
}

/* Reads the next line that isn't blank. Returns 0 at the end of the file. */
static int read_numbers(struct input *in, double *numbers, int count)
{
    char text[MAX_LINE];
    do {
        if (!read_line(in, text)) return 0;
    } while (is_blank(text));

    if (!parse_numbers(text, numbers, count))
        reject(in, count == 1 ? "expected one number" : "expected two numbers");
    return 1;
}

/* Storage has to rise from row to row, but outflow may stay flat. */
static struct table read_table(const char *name, int may_be_flat)
{
    struct input in = open_input(name);
    struct table table = { NULL, 0 };
    size_t room = 0;
    double pair[2];

    while (read_numbers(&in, pair, 2)) {
        if (pair[1] < 0) reject(&in, "the value is negative");
        if (table.count > 0) {
            struct row last = table.rows[table.count - 1];
            if (pair[0] <= last.level) reject(&in, "the levels have to rise");
            if (pair[1] < last.value) reject(&in, "the value falls as the level rises");
            if (pair[1] == last.value && !may_be_flat) reject(&in, "the storage has to rise");
        }
        if (table.count == room) {
            room = 2 * room + 16;
            table.rows = realloc(table.rows, room * sizeof *table.rows);
            if (table.rows == NULL) die("out of memory");
        }
        table.rows[table.count].level = pair[0];
        table.rows[table.count++].value = pair[1];
    }
    if (table.count < 2) reject(&in, "a table needs at least two rows");
    fclose(in.file);
    return table;
}

/* Interpolates linearly. Below the table it gives the first value, and above the table it extends
 * the last segment. */
static double value_at(struct table table, double level)
{
    size_t low = 0, high = table.count - 1;
    struct row a, b;
    if (level <= table.rows[0].level) return table.rows[0].value;
    while (high - low > 1) {
        size_t middle = low + (high - low) / 2;
        if (table.rows[middle].level <= level) low = middle; else high = middle;
    }
    a = table.rows[low];
    b = table.rows[high];
    return a.value + (b.value - a.value) * (level - a.level) / (b.level - a.level);
}

static double top_of(struct table table) { return table.rows[table.count - 1].level; }

struct reservoir { struct table storage, outflow; double step; };

static double indication(const struct reservoir *r, double level)
{
    return 2 * value_at(r->storage, level) / r->step + value_at(r->outflow, level);
}

/* Finds the level with this indication, by bisection. A level that would be below the storage table
 * is held at its first row. If that row has no storage, the reservoir has just run dry. Otherwise
 * holding it there makes up water. */
static double level_for(const struct reservoir *r, double target)
{
    double low = r->storage.rows[0].level, high = top_of(r->storage);
    if (!(fabs(target) < HUGE_VAL)) die("the flows are too large to route");
    if (target <= indication(r, low)) return low;

    while (indication(r, high) < target) high += high - low;
    for (;;) {
        double middle = low + (high - low) / 2;
        if (!(low < middle && middle < high) || high - low < 1e-12) return middle;
        if (indication(r, middle) < target) low = middle; else high = middle;
    }
}

/* The level with this indication would be below the storage table. The margin keeps rounding errors
 * from deciding a level that rests on the first row. It's far less than a millimetre, since the
 * shortfalls of many short steps add up. */
static int is_below_table(const struct reservoir *r, double target)
{
    double bottom = r->storage.rows[0].level, least = indication(r, bottom);
    return least - target > indication(r, bottom + 1e-10) - least;
}

/* The levels that one step begins and ends at, and whether the second was held at the storage
 * table's first row. */
struct move { double from, to; int fell_below; };

static struct move take_step(const struct reservoir *r, double level, double inflow,
                             double next_inflow)
{
    double carried = 2 * value_at(r->storage, level) / r->step - value_at(r->outflow, level);
    double target = inflow + next_inflow + carried;
    struct move move;
    move.from = level;
    move.to = level_for(r, target);
    move.fell_below = is_below_table(r, target);
    return move;
}

/* A step is too long if it's over twice the reservoir's response time, dS/dO, since the method then
 * overshoots. That can't be seen in a move of under a millimetre. The margin keeps rounding errors
 * from deciding a step that's exactly twice that time. */
static int is_too_long(const struct reservoir *r, struct move move)
{
    double stored = fabs(value_at(r->storage, move.to) - value_at(r->storage, move.from));
    double released = fabs(value_at(r->outflow, move.to) - value_at(r->outflow, move.from));
    return fabs(move.to - move.from) >= 0.001 && released * r->step > 2 * stored * (1 + 1e-9);
}

static double in_millimetres(double level) { return floor(level * 1000 + 0.5); }

static void print_level(double seconds, double level)
{
    double millimetres = in_millimetres(level);
    if (!(fabs(millimetres) <= MAX_EXACT)) die("the level is too large to give in millimetres");
    printf("%.0f %.3f\n", seconds, millimetres / 1000);
}

/* All that the warnings need to know of the steps so far. */
struct history {
    double peak;
    double too_long_top; /* the highest level that a step that's too long began or ended at */
    int fell_below;
    struct move last;    /* before the first step, a move that goes nowhere */
};

static struct history begin_history(double level)
{
    struct history history;
    history.peak = history.last.from = history.last.to = level;
    history.too_long_top = -HUGE_VAL;
    history.fell_below = history.last.fell_below = 0;
    return history;
}

static void record(struct history *history, const struct reservoir *r, struct move move)
{
    double top = move.from > move.to ? move.from : move.to;
    if (top > history->peak) history->peak = top;
    if (top > history->too_long_top && is_too_long(r, move)) history->too_long_top = top;
    if (move.fell_below) history->fell_below = 1;
    history->last = move;
}

static void warn(const char *message) { fprintf(stderr, "levelpool: warning: %s\n", message); }

static void give_warnings(const struct history *history, const struct reservoir *r)
{
    struct move last = history->last;

    if (history->peak > top_of(r->storage) || history->peak > top_of(r->outflow))
        warn("the level rose above a table, which was extended");

    /* A first row with no storage is an empty reservoir. Holding any other makes up water. */
    if (history->fell_below && r->storage.rows[0].value > 0)
        warn("the level fell below the storage table, and was held at its first row");

    /* Away from the peak, as when a dam drains nearly empty, this isn't worth a warning. */
    if (in_millimetres(history->too_long_top) == in_millimetres(history->peak))
        warn("the step is too long, so levels may overshoot");

    /* If the step is too long, a nearly empty dam's level bounces, and that isn't a flood. */
    if (in_millimetres(last.to) > in_millimetres(last.from) && !is_too_long(r, last))
        warn("the level is still rising at the end");
}

/* Its flows are read one at a time, so it may be of any length. */
struct hydrograph { struct input in; double step, count; };

static int is_count(double x) { return 1 <= x && x <= MAX_EXACT && x == floor(x); }

static struct hydrograph open_hydrograph(const char *name)
{
    struct hydrograph flows;
    double header[2];
    flows.in = open_input(name);
    if (!read_numbers(&flows.in, header, 2) || !is_count(header[0]) || !is_count(header[1]))
        reject(&flows.in, "expected the step in whole seconds, and the number of flows");
    flows.step = header[0];
    flows.count = header[1];
    return flows;
}

static double read_flow(struct hydrograph *flows)
{
    double flow;
    if (!read_numbers(&flows->in, &flow, 1))
        reject(&flows->in, "there are fewer flows than the first line says");
    /* Gauge records often write -999 for a missing value, which would drain the reservoir. */
    if (flow < 0) reject(&flows->in, "the flow is negative");
    return flow;
}

static void close_hydrograph(struct hydrograph *flows)
{
    double flow;
    if (read_numbers(&flows->in, &flow, 1))
        reject(&flows->in, "there are more flows than the first line says");
    fclose(flows->in.file);
}

/* Prints the level at the time of each flow. */
static struct history route(const struct reservoir *r, struct hydrograph *flows, double start)
{
    struct history history = begin_history(start);
    double done, level = start, inflow = read_flow(flows);

    print_level(0, level);
    for (done = 1; done < flows->count; done++) {
        double next_inflow = read_flow(flows);
        struct move move = take_step(r, level, inflow, next_inflow);
        record(&history, r, move);
        inflow = next_inflow;
        level = move.to;
        print_level(done * r->step, level);
    }
    return history;
}

int main(int argc, char **argv)
{
    struct reservoir r;
    struct hydrograph flows;
    struct history history;
    double start, bottom;

    /* Otherwise a run that's killed would lose its latest levels, which may be its peak. */
    if (setvbuf(stdout, NULL, _IOLBF, BUFSIZ) != 0) die("the output can't be written by lines");

    if (argc > 1 && strcmp(argv[1], "--") == 0) {
        argc--;
        argv++;
    }
    if (argc != 5 || !parse_numbers(argv[4], &start, 1)) {
        fputs("usage: levelpool [--] STORAGE OUTFLOW INFLOW START_LEVEL\n", stderr);
        return 2;
    }
    r.storage = read_table(argv[1], 0);
    r.outflow = read_table(argv[2], 1);
    bottom = r.storage.rows[0].level;
    if (r.outflow.rows[0].level > bottom && r.outflow.rows[0].value > 0)
        die("an outflow table that begins above the storage table has to begin with no flow");
    if (start < bottom || start > top_of(r.storage))
        die("the starting level is outside the storage table");

    flows = open_hydrograph(argv[3]);
    r.step = flows.step;
    history = route(&r, &flows, start);
    close_hydrograph(&flows);
    give_warnings(&history, &r);
    printf("END %.0f\n", flows.count);

    free(r.storage.rows);
    free(r.outflow.rows);
    if (fflush(stdout) != 0 || ferror(stdout)) die("the output couldn't be written");
    return 0;
}
