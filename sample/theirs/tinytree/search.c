/* Permission is granted to anyone to read this sample, to copy it and to change it, for any
 * purpose and without a fee. It comes with no promise that it works, or that it is fit for
 * anything at all, and nobody who wrote it can be blamed for what happens when it is used.
 * Please keep this notice in each copy. */
#include "tinytree.h"

/* Finds the slot where a key is, or where it would go. */
int node_search(const struct node *node, long key, bool *found)
{
    int low = 0, high = node->count;
    while (low < high) {
        int middle = low + (high - low) / 2;
        if (node->keys[middle] < key)
            low = middle + 1;
        else
            high = middle;
    }
    *found = low < node->count && node->keys[low] == key;
    return low;
}

void *tree_get(const struct tree *tree, long key)
{
    const struct node *node = tree->root;
    while (node != NULL) {
        bool found;
        int slot = node_search(node, key, &found);
        if (found)
            return node->values[slot];
        node = node->is_leaf ? NULL : node->children[slot];
    }
    return NULL;
}
