Passages: 19 copied, 0 cleared, 0 unreviewed
Ours: 77 of 104 lines copied
Theirs: 78 of 94 lines copied
Stale verdicts: 0

What was compared
-----------------
OURS sample/ours
THEIRS sample/theirs
--review tmp/audit
--min-passage 50
--min-match 20
--max-gap 60
--boilerplate-files 8
--max-copies 16

Our files with copied lines
---------------------------
sample/ours/index/grow.c: 28 lines
sample/ours/index/lookup.c: 26 lines
sample/ours/log/record.c: 19 lines
sample/ours/query/limit.c: 4 lines

Copied passages
---------------
Signs: · boilerplate, = same, ~ renamed, ! unmatched

262 symbols edited  sample/ours/index/grow.c:7-36  sample/theirs/tinytree/split.c:7-30
  Ours
    7 ~ void divide(struct page *up, int at)
    8 = {
    9 ~     struct page *old = up->below[at];
   10 ~     struct page *fresh = page_alloc(old->bottom);
   11 ~     int keep = old->used / 2;
   12 !     log_write(LOG_SPLIT, old->number, fresh->number);
   13 !     latch(old, EXCLUSIVE);
   14 !     latch(fresh, EXCLUSIVE);
   15   
   16 ~     fresh->used = old->used - keep - 1;
   17 ~     for (int k = 0; k < fresh->used; k++) {
   18 ~         fresh->ids[k] = old->ids[keep + 1 + k];
   19 ~         fresh->rows[k] = old->rows[keep + 1 + k];
   20 =     }
   21 ~     if (!old->bottom)
   22 ~         memcpy(fresh->below, old->below + keep + 1,
   23 ~                (fresh->used + 1) * sizeof(struct page *));
   24 ~     old->used = keep;
   25 !     mark_dirty(old);
   26 !     mark_dirty(fresh);
   27 !     stats.splits += 1;
   28   
   29 ~     for (int k = up->used; k > at; k--) {
   30 ~         up->ids[k] = up->ids[k - 1];
   31 ~         up->below[k + 1] = up->below[k];
   32 =     }
   33 ~     up->ids[at] = old->ids[keep];
   34 ~     up->below[at + 1] = fresh;
   35 ~     up->used++;
   36 = }
  Theirs
    7 ~ void split_child(struct node *parent, int slot)
    8 = {
    9 ~     struct node *left = parent->children[slot];
   10 ~     struct node *right = node_new(left->is_leaf);
   11 ~     int half = left->count / 2;
   12   
   13 ~     right->count = left->count - half - 1;
   14 ~     for (int i = 0; i < right->count; i++) {
   15 ~         right->keys[i] = left->keys[half + 1 + i];
   16 ~         right->values[i] = left->values[half + 1 + i];
   17 =     }
   18 ~     if (!left->is_leaf)
   19 ~         memcpy(right->children, left->children + half + 1,
   20 ~                (right->count + 1) * sizeof(struct node *));
   21 ~     left->count = half;
   22   
   23 ~     for (int i = parent->count; i > slot; i--) {
   24 ~         parent->keys[i] = parent->keys[i - 1];
   25 ~         parent->children[i + 1] = parent->children[i];
   26 =     }
   27 ~     parent->keys[slot] = left->keys[half];
   28 ~     parent->children[slot + 1] = right;
   29 ~     parent->count++;
   30 = }
  Match 1 of 3: divide ↔ split_child, page ↔ node, up ↔ parent, at ↔ slot, old ↔ left, below ↔ children, fresh ↔ right, page_alloc ↔ node_new, bottom ↔ is_leaf, keep ↔ half, used ↔ count
  Match 2 of 3: fresh ↔ right, used ↔ count, old ↔ left, keep ↔ half, k ↔ i, ids ↔ keys, rows ↔ values, bottom ↔ is_leaf, below ↔ children, page ↔ node
  Match 3 of 3: k ↔ i, up ↔ parent, used ↔ count, at ↔ slot, ids ↔ keys, below ↔ children, old ↔ left, keep ↔ half, fresh ↔ right

183 symbols renamed  sample/ours/index/lookup.c:7-29  sample/theirs/tinytree/search.c:8-33
  Ours
    7 ~ int locate(const struct page *page, long id, bool *hit)
    8 = {
    9 ~     int lo = 0, hi = page->used;
   10 ~     while (lo < hi) {
   11 ~         int mid = lo + (hi - lo) / 2;  // can't overflow
   12 ~         if (page->ids[mid] < id) lo = mid + 1;
   13 ~         else hi = mid;
   14 =     }
   15 ~     *hit = lo < page->used && page->ids[lo] == id;
   16 ~     return lo;
   17 = }
   18   
   19 ~ void *index_fetch(const struct index *index, long id)
   20 = {
   21 ~     const struct page *page = index->top;
   22 ~     while (page != NULL) {
   23 ~         bool hit;
   24 ~         int at = locate(page, id, &hit);
   25 ~         if (hit) return page->rows[at];
   26 ~         page = page->bottom ? NULL : page->below[at];
   27 =     }
   28 =     return NULL;
   29 = }
  Theirs
    8 ~ int node_search(const struct node *node, long key, bool *found)
    9 = {
   10 ~     int low = 0, high = node->count;
   11 ~     while (low < high) {
   12 ~         int middle = low + (high - low) / 2;
   13 ~         if (node->keys[middle] < key)
   14 ~             low = middle + 1;
   15 =         else
   16 ~             high = middle;
   17 =     }
   18 ~     *found = low < node->count && node->keys[low] == key;
   19 ~     return low;
   20 = }
   21   
   22 ~ void *tree_get(const struct tree *tree, long key)
   23 = {
   24 ~     const struct node *node = tree->root;
   25 ~     while (node != NULL) {
   26 ~         bool found;
   27 ~         int slot = node_search(node, key, &found);
   28 ~         if (found)
   29 ~             return node->values[slot];
   30 ~         node = node->is_leaf ? NULL : node->children[slot];
   31 =     }
   32 =     return NULL;
   33 = }
  Match 1 of 1: locate ↔ node_search, page ↔ node, id ↔ key, hit ↔ found, lo ↔ low, hi ↔ high, used ↔ count, mid ↔ middle, ids ↔ keys, index_fetch ↔ tree_get, index ↔ tree, top ↔ root, at ↔ slot, rows ↔ values, bottom ↔ is_leaf, below ↔ children

90 symbols identical  sample/ours/log/record.c:7-21  sample/theirs/sums/rolling.c:7-21
  Ours
    7 = unsigned long rolling_sum(const unsigned char *data, size_t size)
    8 = {
    9 =     unsigned long a = 1, b = 0;
   10 =     while (size > 0) {
   11 =         size_t block = size < 5552 ? size : 5552;
   12 =         size -= block;
   13 =         while (block-- > 0) {
   14 =             a += *data++;
   15 =             b += a;
   16 =         }
   17 =         a %= 65521;
   18 =         b %= 65521;
   19 =     }
   20 =     return b << 16 | a;
   21 = }
  Theirs
    7 = unsigned long rolling_sum(const unsigned char *data, size_t size)
    8 = {
    9 =     unsigned long a = 1, b = 0;
   10 =     while (size > 0) {
   11 =         size_t block = size < 5552 ? size : 5552;
   12 =         size -= block;
   13 =         while (block-- > 0) {
   14 =             a += *data++;
   15 =             b += a;
   16 =         }
   17 =         a %= 65521;
   18 =         b %= 65521;
   19 =     }
   20 =     return b << 16 | a;
   21 = }
  Match 1 of 1: identical

76 symbols boilerplate  sample/ours/index/grow.c:1-4  sample/theirs/sums/parity.c:1-4
  Ours
    1 · /* Permission is granted to anyone to read this sample, to copy it and to change it, for any
    2 ·  * purpose and without a fee. It comes with no promise that it works, or that it is fit for
    3 ·  * anything at all, and nobody who wrote it can be blamed for what happens when it is used.
    4 ·  * Please keep this notice in each copy. */
  Theirs
    1 · /* Permission is granted to anyone to read this sample, to copy it and to change it, for any
    2 ·  * purpose and without a fee. It comes with no promise that it works, or that it is fit for
    3 ·  * anything at all, and nobody who wrote it can be blamed for what happens when it is used.
    4 ·  * Please keep this notice in each copy. */
  Match 1 of 1: identical

76 symbols boilerplate  sample/ours/index/grow.c:1-4  sample/theirs/sums/rolling.c:1-4
  Ours
    1 · /* Permission is granted to anyone to read this sample, to copy it and to change it, for any
    2 ·  * purpose and without a fee. It comes with no promise that it works, or that it is fit for
    3 ·  * anything at all, and nobody who wrote it can be blamed for what happens when it is used.
    4 ·  * Please keep this notice in each copy. */
  Theirs
    1 · /* Permission is granted to anyone to read this sample, to copy it and to change it, for any
    2 ·  * purpose and without a fee. It comes with no promise that it works, or that it is fit for
    3 ·  * anything at all, and nobody who wrote it can be blamed for what happens when it is used.
    4 ·  * Please keep this notice in each copy. */
  Match 1 of 1: identical

76 symbols boilerplate  sample/ours/index/grow.c:1-4  sample/theirs/tinytree/search.c:1-4
  Ours
    1 · /* Permission is granted to anyone to read this sample, to copy it and to change it, for any
    2 ·  * purpose and without a fee. It comes with no promise that it works, or that it is fit for
    3 ·  * anything at all, and nobody who wrote it can be blamed for what happens when it is used.
    4 ·  * Please keep this notice in each copy. */
  Theirs
    1 · /* Permission is granted to anyone to read this sample, to copy it and to change it, for any
    2 ·  * purpose and without a fee. It comes with no promise that it works, or that it is fit for
    3 ·  * anything at all, and nobody who wrote it can be blamed for what happens when it is used.
    4 ·  * Please keep this notice in each copy. */
  Match 1 of 1: identical

76 symbols boilerplate  sample/ours/index/grow.c:1-4  sample/theirs/tinytree/split.c:1-4
  Ours
    1 · /* Permission is granted to anyone to read this sample, to copy it and to change it, for any
    2 ·  * purpose and without a fee. It comes with no promise that it works, or that it is fit for
    3 ·  * anything at all, and nobody who wrote it can be blamed for what happens when it is used.
    4 ·  * Please keep this notice in each copy. */
  Theirs
    1 · /* Permission is granted to anyone to read this sample, to copy it and to change it, for any
    2 ·  * purpose and without a fee. It comes with no promise that it works, or that it is fit for
    3 ·  * anything at all, and nobody who wrote it can be blamed for what happens when it is used.
    4 ·  * Please keep this notice in each copy. */
  Match 1 of 1: identical

76 symbols boilerplate  sample/ours/index/lookup.c:1-4  sample/theirs/sums/parity.c:1-4
  Ours
    1 · /* Permission is granted to anyone to read this sample, to copy it and to change it, for any
    2 ·  * purpose and without a fee. It comes with no promise that it works, or that it is fit for
    3 ·  * anything at all, and nobody who wrote it can be blamed for what happens when it is used.
    4 ·  * Please keep this notice in each copy. */
  Theirs
    1 · /* Permission is granted to anyone to read this sample, to copy it and to change it, for any
    2 ·  * purpose and without a fee. It comes with no promise that it works, or that it is fit for
    3 ·  * anything at all, and nobody who wrote it can be blamed for what happens when it is used.
    4 ·  * Please keep this notice in each copy. */
  Match 1 of 1: identical

76 symbols boilerplate  sample/ours/index/lookup.c:1-4  sample/theirs/sums/rolling.c:1-4
  Ours
    1 · /* Permission is granted to anyone to read this sample, to copy it and to change it, for any
    2 ·  * purpose and without a fee. It comes with no promise that it works, or that it is fit for
    3 ·  * anything at all, and nobody who wrote it can be blamed for what happens when it is used.
    4 ·  * Please keep this notice in each copy. */
  Theirs
    1 · /* Permission is granted to anyone to read this sample, to copy it and to change it, for any
    2 ·  * purpose and without a fee. It comes with no promise that it works, or that it is fit for
    3 ·  * anything at all, and nobody who wrote it can be blamed for what happens when it is used.
    4 ·  * Please keep this notice in each copy. */
  Match 1 of 1: identical

76 symbols boilerplate  sample/ours/index/lookup.c:1-4  sample/theirs/tinytree/search.c:1-4
  Ours
    1 · /* Permission is granted to anyone to read this sample, to copy it and to change it, for any
    2 ·  * purpose and without a fee. It comes with no promise that it works, or that it is fit for
    3 ·  * anything at all, and nobody who wrote it can be blamed for what happens when it is used.
    4 ·  * Please keep this notice in each copy. */
  Theirs
    1 · /* Permission is granted to anyone to read this sample, to copy it and to change it, for any
    2 ·  * purpose and without a fee. It comes with no promise that it works, or that it is fit for
    3 ·  * anything at all, and nobody who wrote it can be blamed for what happens when it is used.
    4 ·  * Please keep this notice in each copy. */
  Match 1 of 1: identical

76 symbols boilerplate  sample/ours/index/lookup.c:1-4  sample/theirs/tinytree/split.c:1-4
  Ours
    1 · /* Permission is granted to anyone to read this sample, to copy it and to change it, for any
    2 ·  * purpose and without a fee. It comes with no promise that it works, or that it is fit for
    3 ·  * anything at all, and nobody who wrote it can be blamed for what happens when it is used.
    4 ·  * Please keep this notice in each copy. */
  Theirs
    1 · /* Permission is granted to anyone to read this sample, to copy it and to change it, for any
    2 ·  * purpose and without a fee. It comes with no promise that it works, or that it is fit for
    3 ·  * anything at all, and nobody who wrote it can be blamed for what happens when it is used.
    4 ·  * Please keep this notice in each copy. */
  Match 1 of 1: identical

76 symbols boilerplate  sample/ours/log/record.c:1-4  sample/theirs/sums/parity.c:1-4
  Ours
    1 · /* Permission is granted to anyone to read this sample, to copy it and to change it, for any
    2 ·  * purpose and without a fee. It comes with no promise that it works, or that it is fit for
    3 ·  * anything at all, and nobody who wrote it can be blamed for what happens when it is used.
    4 ·  * Please keep this notice in each copy. */
  Theirs
    1 · /* Permission is granted to anyone to read this sample, to copy it and to change it, for any
    2 ·  * purpose and without a fee. It comes with no promise that it works, or that it is fit for
    3 ·  * anything at all, and nobody who wrote it can be blamed for what happens when it is used.
    4 ·  * Please keep this notice in each copy. */
  Match 1 of 1: identical

76 symbols boilerplate  sample/ours/log/record.c:1-4  sample/theirs/sums/rolling.c:1-4
  Ours
    1 · /* Permission is granted to anyone to read this sample, to copy it and to change it, for any
    2 ·  * purpose and without a fee. It comes with no promise that it works, or that it is fit for
    3 ·  * anything at all, and nobody who wrote it can be blamed for what happens when it is used.
    4 ·  * Please keep this notice in each copy. */
  Theirs
    1 · /* Permission is granted to anyone to read this sample, to copy it and to change it, for any
    2 ·  * purpose and without a fee. It comes with no promise that it works, or that it is fit for
    3 ·  * anything at all, and nobody who wrote it can be blamed for what happens when it is used.
    4 ·  * Please keep this notice in each copy. */
  Match 1 of 1: identical

76 symbols boilerplate  sample/ours/log/record.c:1-4  sample/theirs/tinytree/search.c:1-4
  Ours
    1 · /* Permission is granted to anyone to read this sample, to copy it and to change it, for any
    2 ·  * purpose and without a fee. It comes with no promise that it works, or that it is fit for
    3 ·  * anything at all, and nobody who wrote it can be blamed for what happens when it is used.
    4 ·  * Please keep this notice in each copy. */
  Theirs
    1 · /* Permission is granted to anyone to read this sample, to copy it and to change it, for any
    2 ·  * purpose and without a fee. It comes with no promise that it works, or that it is fit for
    3 ·  * anything at all, and nobody who wrote it can be blamed for what happens when it is used.
    4 ·  * Please keep this notice in each copy. */
  Match 1 of 1: identical

76 symbols boilerplate  sample/ours/log/record.c:1-4  sample/theirs/tinytree/split.c:1-4
  Ours
    1 · /* Permission is granted to anyone to read this sample, to copy it and to change it, for any
    2 ·  * purpose and without a fee. It comes with no promise that it works, or that it is fit for
    3 ·  * anything at all, and nobody who wrote it can be blamed for what happens when it is used.
    4 ·  * Please keep this notice in each copy. */
  Theirs
    1 · /* Permission is granted to anyone to read this sample, to copy it and to change it, for any
    2 ·  * purpose and without a fee. It comes with no promise that it works, or that it is fit for
    3 ·  * anything at all, and nobody who wrote it can be blamed for what happens when it is used.
    4 ·  * Please keep this notice in each copy. */
  Match 1 of 1: identical

76 symbols boilerplate  sample/ours/query/limit.c:1-4  sample/theirs/sums/parity.c:1-4
  Ours
    1 · /* Permission is granted to anyone to read this sample, to copy it and to change it, for any
    2 ·  * purpose and without a fee. It comes with no promise that it works, or that it is fit for
    3 ·  * anything at all, and nobody who wrote it can be blamed for what happens when it is used.
    4 ·  * Please keep this notice in each copy. */
  Theirs
    1 · /* Permission is granted to anyone to read this sample, to copy it and to change it, for any
    2 ·  * purpose and without a fee. It comes with no promise that it works, or that it is fit for
    3 ·  * anything at all, and nobody who wrote it can be blamed for what happens when it is used.
    4 ·  * Please keep this notice in each copy. */
  Match 1 of 1: identical

76 symbols boilerplate  sample/ours/query/limit.c:1-4  sample/theirs/sums/rolling.c:1-4
  Ours
    1 · /* Permission is granted to anyone to read this sample, to copy it and to change it, for any
    2 ·  * purpose and without a fee. It comes with no promise that it works, or that it is fit for
    3 ·  * anything at all, and nobody who wrote it can be blamed for what happens when it is used.
    4 ·  * Please keep this notice in each copy. */
  Theirs
    1 · /* Permission is granted to anyone to read this sample, to copy it and to change it, for any
    2 ·  * purpose and without a fee. It comes with no promise that it works, or that it is fit for
    3 ·  * anything at all, and nobody who wrote it can be blamed for what happens when it is used.
    4 ·  * Please keep this notice in each copy. */
  Match 1 of 1: identical

76 symbols boilerplate  sample/ours/query/limit.c:1-4  sample/theirs/tinytree/search.c:1-4
  Ours
    1 · /* Permission is granted to anyone to read this sample, to copy it and to change it, for any
    2 ·  * purpose and without a fee. It comes with no promise that it works, or that it is fit for
    3 ·  * anything at all, and nobody who wrote it can be blamed for what happens when it is used.
    4 ·  * Please keep this notice in each copy. */
  Theirs
    1 · /* Permission is granted to anyone to read this sample, to copy it and to change it, for any
    2 ·  * purpose and without a fee. It comes with no promise that it works, or that it is fit for
    3 ·  * anything at all, and nobody who wrote it can be blamed for what happens when it is used.
    4 ·  * Please keep this notice in each copy. */
  Match 1 of 1: identical

76 symbols boilerplate  sample/ours/query/limit.c:1-4  sample/theirs/tinytree/split.c:1-4
  Ours
    1 · /* Permission is granted to anyone to read this sample, to copy it and to change it, for any
    2 ·  * purpose and without a fee. It comes with no promise that it works, or that it is fit for
    3 ·  * anything at all, and nobody who wrote it can be blamed for what happens when it is used.
    4 ·  * Please keep this notice in each copy. */
  Theirs
    1 · /* Permission is granted to anyone to read this sample, to copy it and to change it, for any
    2 ·  * purpose and without a fee. It comes with no promise that it works, or that it is fit for
    3 ·  * anything at all, and nobody who wrote it can be blamed for what happens when it is used.
    4 ·  * Please keep this notice in each copy. */
  Match 1 of 1: identical

Cleared passages
----------------
None

Unreviewed passages
-------------------
None

Stale verdicts
--------------
None

Files left out
--------------
None
