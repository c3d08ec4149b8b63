/* Permission is granted to anyone to read this sample, to copy it and to change it, for any
 * purpose and without a fee. It comes with no promise that it works, or that it is fit for
 * anything at all, and nobody who wrote it can be blamed for what happens when it is used.
 * Please keep this notice in each copy. */
#include "db.h"

int locate(const struct page *page, long id, bool *hit)
{
    int lo = 0, hi = page->used;
    while (lo < hi) {
        int mid = lo + (hi - lo) / 2;  // can't overflow
        if (page->ids[mid] < id) lo = mid + 1;
        else hi = mid;
    }
    *hit = lo < page->used && page->ids[lo] == id;
    return lo;
}

void *index_fetch(const struct index *index, long id)
{
    const struct page *page = index->top;
    while (page != NULL) {
        bool hit;
        int at = locate(page, id, &hit);
        if (hit) return page->rows[at];
        page = page->bottom ? NULL : page->below[at];
    }
    return NULL;
}
