/* Permission is granted to anyone to read this sample, to copy it and to change it, for any
 * purpose and without a fee. It comes with no promise that it works, or that it is fit for
 * anything at all, and nobody who wrote it can be blamed for what happens when it is used.
 * Please keep this notice in each copy. */
#include "db.h"

unsigned long rolling_sum(const unsigned char *data, size_t size)
{
    unsigned long a = 1, b = 0;
    while (size > 0) {
        size_t block = size < 5552 ? size : 5552;
        size -= block;
        while (block-- > 0) {
            a += *data++;
            b += a;
        }
        a %= 65521;
        b %= 65521;
    }
    return b << 16 | a;
}

bool record_is_whole(const struct record *record)
{
    return record->sum == rolling_sum(record->body, record->size);
}
