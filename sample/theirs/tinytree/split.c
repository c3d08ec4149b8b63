/* Permission is granted to anyone to read this sample, to copy it and to change it, for any
 * purpose and without a fee. It comes with no promise that it works, or that it is fit for
 * anything at all, and nobody who wrote it can be blamed for what happens when it is used.
 * Please keep this notice in each copy. */
#include "tinytree.h"

void split_child(struct node *parent, int slot)
{
    struct node *left = parent->children[slot];
    struct node *right = node_new(left->is_leaf);
    int half = left->count / 2;

    right->count = left->count - half - 1;
    for (int i = 0; i < right->count; i++) {
        right->keys[i] = left->keys[half + 1 + i];
        right->values[i] = left->values[half + 1 + i];
    }
    if (!left->is_leaf)
        memcpy(right->children, left->children + half + 1,
               (right->count + 1) * sizeof(struct node *));
    left->count = half;

    for (int i = parent->count; i > slot; i--) {
        parent->keys[i] = parent->keys[i - 1];
        parent->children[i + 1] = parent->children[i];
    }
    parent->keys[slot] = left->keys[half];
    parent->children[slot + 1] = right;
    parent->count++;
}
