/*
 * levelpool [--] STORAGE OUTFLOW INFLOW START_LEVEL
 *
 * Routes an inflow hydrograph through a reservoir by the level-pool (storage indication) method.
 * Over a step of dt seconds, with inflow I, outflow O and storage S, continuity gives
 *
 *     2 S2 / dt + O2  =  I1 + I2 + 2 S1 / dt - O1
 *
 * The left side, the "indication", rises with the level, so the tables give the level from it.
 *
 * It prints "SECONDS LEVEL" for each time in the hydrograph, and then "END COUNT". Output without
 * that last line was cut short. README.md describes the input files. This is ANSI C (C89).
 */
#include <ctype.h>
#include <math.h>
#include <stdio.h>
#include <stdlib.h>
#include <string.h>

#define MAX_LINE 256   /* not counting a comment */
#define MAX_EXACT 1e15 /* a double holds every whole number up to here */

struct input { FILE *file; const char *name; long line; };
struct row { double level, value; };
struct table { struct row *rows; size_t count; };

static void die(const char *message)
{
    fprintf(stderr, "levelpool: %s\n", message);
    exit(1);
}

static void reject(const struct input *in, const char *message)
{
    fprintf(stderr, "levelpool: %s:%ld: %s\n", in->name, in->line, message);
    exit(1);
}

static struct input open_input(const char *name)
{
    struct input in;
    in.name = name;
    in.line = 0;
    in.file = fopen(name, "r");
    if (in.file == NULL) {
        fputs("levelpool: ", stderr);
        perror(name);
        exit(1);
    }
    return in;
}

/* Reads a line, without its comment. Returns 0 at the end of the file. */
static int read_line(struct input *in, char text[MAX_LINE])
{
    size_t size = 0;
    int in_comment = 0, c = getc(in->file);
    if (c == EOF && !ferror(in->file)) return 0;

    in->line++;
    for (; c != '\n'; c = getc(in->file)) {
        if (ferror(in->file)) reject(in, "the file can't be read");
        /* Otherwise a flow of 950 that was cut to 9 would pass for a whole one. */
        if (c == EOF) reject(in, "the last line has no line ending, so it may be cut short");
        if (c == '\0') reject(in, "this isn't text");
        if (c == '#') in_comment = 1;
        if (in_comment) continue;
        if (size == MAX_LINE - 1) reject(in, "the line is too long");
        text[size++] = (char)c;
    }
    text[size] = '\0';
    return 1;
}

static int is_blank(const char *text)
{
    while (isspace((unsigned char)*text)) text++;
    return *text == '\0';
}

/* Returns 0 unless the text is exactly `count` finite numbers, with spaces between them. */
static int parse_numbers(const char *text, double *numbers, int count)
{
    int i;
    for (i = 0; i < count; i++) {
        char *end;
        numbers[i] = strtod(text, &end);
        if (end == text || !(fabs(numbers[i]) < HUGE_VAL)) return 0;
        if (*end != '\0' && !isspace((unsigned char)*end)) return 0;
        text = end;
    }
    return is_blank(text);
}

/* Reads the next line that isn't blank. Returns 0 at the end of the file. */
static int read_numbers(struct input *in, double *numbers, int count)
{
    char text[MAX_LINE];
    do {
        if (!read_line(in, text)) return 0;
    } while (is_blank(text));

    if (!parse_numbers(text, numbers, count))
        reject(in, count == 1 ? "expected one number" : "expected two numbers");
    return 1;
}

/* Storage has to rise from row to row, but outflow may stay flat. */
static struct table read_table(const char *name, int may_be_flat)
{
    struct input in = open_input(name);
    struct table table = { NULL, 0 };
    size_t room = 0;
    double pair[2];

    while (read_numbers(&in, pair, 2)) {
        if (pair[1] < 0) reject(&in, "the value is negative");
        if (table.count > 0) {
            struct row last = table.rows[table.count - 1];
            if (pair[0] <= last.level) reject(&in, "the levels have to rise");
            if (pair[1] < last.value) reject(&in, "the value falls as the level rises");
            if (pair[1] == last.value && !may_be_flat) reject(&in, "the storage has to rise");
        }
        if (table.count == room) {
            room = 2 * room + 16;
            table.rows = realloc(table.rows, room * sizeof *table.rows);
            if (table.rows == NULL) die("out of memory");
        }
        table.rows[table.count].level = pair[0];
        table.rows[table.count++].value = pair[1];
    }
    if (table.count < 2) reject(&in, "a table needs at least two rows");
    fclose(in.file);
    return table;
}

/* Interpolates linearly. Below the table it gives the first value, and above the table it extends
 * the last segment. */
static double value_at(struct table table, double level)
{
    size_t low = 0, high = table.count - 1;
    struct row a, b;
    if (level <= table.rows[0].level) return table.rows[0].value;
    while (high - low > 1) {
        size_t middle = low + (high - low) / 2;
        if (table.rows[middle].level <= level) low = middle; else high = middle;
    }
    a = table.rows[low];
    b = table.rows[high];
    return a.value + (b.value - a.value) * (level - a.level) / (b.level - a.level);
}

static double top_of(struct table table) { return table.rows[table.count - 1].level; }

struct reservoir { struct table storage, outflow; double step; };

static double indication(const struct reservoir *r, double level)
{
    return 2 * value_at(r->storage, level) / r->step + value_at(r->outflow, level);
}

/* Finds the level with this indication, by bisection. An empty reservoir stays at the bottom of
 * its storage table, since it can't release water that it doesn't have. */
static double level_for(const struct reservoir *r, double target)
{
    double low = r->storage.rows[0].level, high = top_of(r->storage);
    if (!(fabs(target) < HUGE_VAL)) die("the flows are too large to route");
    if (target <= indication(r, low)) return low;

    while (indication(r, high) < target) high += high - low;
    for (;;) {
        double middle = low + (high - low) / 2;
        if (!(low < middle && middle < high) || high - low < 1e-12) return middle;
        if (indication(r, middle) < target) low = middle; else high = middle;
    }
}

/* The level with this indication would be below the storage table. The margin keeps rounding errors
 * from deciding a level that rests on the first row. It's far less than a millimetre, since the
 * shortfalls of many short steps add up. */
static int is_below_table(const struct reservoir *r, double target)
{
    double bottom = r->storage.rows[0].level, least = indication(r, bottom);
    return least - target > indication(r, bottom + 1e-10) - least;
}

/* The method overshoots where a step is more than twice the reservoir's response time, dS/dO.
 * The margin keeps rounding errors from deciding a step that's exactly twice that. */
static int may_overshoot(const struct reservoir *r, double from, double to)
{
    double stored = fabs(value_at(r->storage, to) - value_at(r->storage, from));
    double released = fabs(value_at(r->outflow, to) - value_at(r->outflow, from));
    return fabs(to - from) >= 0.001 && released * r->step > 2 * stored * (1 + 1e-9);
}

static double in_millimetres(double level) { return floor(level * 1000 + 0.5); }

static void print_level(double seconds, double level)
{
    double millimetres = in_millimetres(level);
    if (!(fabs(millimetres) <= MAX_EXACT)) die("the level is too large to give in millimetres");
    printf("%.0f %.3f\n", seconds, millimetres / 1000);
}

static double read_flow(struct input *in)
{
    double flow;
    if (!read_numbers(in, &flow, 1)) reject(in, "there are fewer flows than the first line says");
    /* Gauge records often write -999 for a missing value, which would drain the reservoir. */
    if (flow < 0) reject(in, "the flow is negative");
    return flow;
}

static int is_count(double x) { return 1 <= x && x <= MAX_EXACT && x == floor(x); }

static void route(struct reservoir *r, const char *hydrograph, double level)
{
    struct input in = open_input(hydrograph);
    double header[2], count, done, inflow, peak = level;
    double long_step_top = -HUGE_VAL; /* the highest level that a long step began or ended at */
    int fell_below = 0, is_rising = 0;

    if (!read_numbers(&in, header, 2) || !is_count(header[0]) || !is_count(header[1]))
        reject(&in, "expected the step in whole seconds, and the number of flows");
    r->step = header[0];
    count = header[1];

    inflow = read_flow(&in);
    print_level(0, level);
    for (done = 1; done < count; done++) {
        double next_inflow = read_flow(&in);
        double carried = 2 * value_at(r->storage, level) / r->step - value_at(r->outflow, level);
        double target = inflow + next_inflow + carried;
        double next_level = level_for(r, target);
        double top = level > next_level ? level : next_level;
        if (top > long_step_top && may_overshoot(r, level, next_level)) long_step_top = top;
        if (is_below_table(r, target)) fell_below = 1;
        /* With long steps, a nearly empty dam's level bounces, and that isn't a flood. */
        if (done == count - 1 && in_millimetres(next_level) > in_millimetres(level))
            is_rising = !may_overshoot(r, level, next_level);
        inflow = next_inflow;
        level = next_level;
        if (level > peak) peak = level;
        print_level(done * r->step, level);
    }
    if (read_numbers(&in, &inflow, 1)) reject(&in, "there are more flows than the first line says");
    fclose(in.file);

    if (peak > top_of(r->storage) || peak > top_of(r->outflow))
        fputs("levelpool: warning: the level rose above a table, which was extended\n", stderr);
    /* A first row with no storage is an empty reservoir. Holding any other makes up water. */
    if (fell_below && r->storage.rows[0].value > 0)
        fputs("levelpool: warning: the level fell below the storage table, "
              "and was held at its first row\n", stderr);
    /* A long step away from the peak, as when a dam drains nearly empty, isn't worth a warning. */
    if (in_millimetres(long_step_top) == in_millimetres(peak))
        fputs("levelpool: warning: the step is too long, so levels may overshoot\n", stderr);
    if (is_rising) fputs("levelpool: warning: the level is still rising at the end\n", stderr);
    printf("END %.0f\n", count);
}

int main(int argc, char **argv)
{
    struct reservoir r;
    double start, bottom;

    /* Otherwise a run that's killed would lose its latest levels, which may be its peak. */
    if (setvbuf(stdout, NULL, _IOLBF, BUFSIZ) != 0) die("the output can't be written by lines");

    if (argc > 1 && strcmp(argv[1], "--") == 0) {
        argc--;
        argv++;
    }
    if (argc != 5 || !parse_numbers(argv[4], &start, 1)) {
        fputs("usage: levelpool [--] STORAGE OUTFLOW INFLOW START_LEVEL\n", stderr);
        return 2;
    }
    r.storage = read_table(argv[1], 0);
    r.outflow = read_table(argv[2], 1);
    bottom = r.storage.rows[0].level;
    if (r.outflow.rows[0].level > bottom && r.outflow.rows[0].value > 0)
        die("an outflow table that begins above the storage table has to begin with no flow");
    if (start < bottom || start > top_of(r.storage))
        die("the starting level is outside the storage table");

    route(&r, argv[3], start);
    free(r.storage.rows);
    free(r.outflow.rows);
    if (fflush(stdout) != 0 || ferror(stdout)) die("the output couldn't be written");
    return 0;
}
