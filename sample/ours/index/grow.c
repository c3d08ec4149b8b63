/* Permission is granted to anyone to read this sample, to copy it and to change it, for any
 * purpose and without a fee. It comes with no promise that it works, or that it is fit for
 * anything at all, and nobody who wrote it can be blamed for what happens when it is used.
 * Please keep this notice in each copy. */
#include "db.h"

void divide(struct page *up, int at)
{
    struct page *old = up->below[at];
    struct page *fresh = page_alloc(old->bottom);
    int keep = old->used / 2;
    log_write(LOG_SPLIT, old->number, fresh->number);
    latch(old, EXCLUSIVE);
    latch(fresh, EXCLUSIVE);

    fresh->used = old->used - keep - 1;
    for (int k = 0; k < fresh->used; k++) {
        fresh->ids[k] = old->ids[keep + 1 + k];
        fresh->rows[k] = old->rows[keep + 1 + k];
    }
    if (!old->bottom)
        memcpy(fresh->below, old->below + keep + 1,
               (fresh->used + 1) * sizeof(struct page *));
    old->used = keep;
    mark_dirty(old);
    mark_dirty(fresh);
    stats.splits += 1;

    for (int k = up->used; k > at; k--) {
        up->ids[k] = up->ids[k - 1];
        up->below[k + 1] = up->below[k];
    }
    up->ids[at] = old->ids[keep];
    up->below[at + 1] = fresh;
    up->used++;
}
