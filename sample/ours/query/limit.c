/* Permission is granted to anyone to read this sample, to copy it and to change it, for any
 * purpose and without a fee. It comes with no promise that it works, or that it is fit for
 * anything at all, and nobody who wrote it can be blamed for what happens when it is used.
 * Please keep this notice in each copy. */
#include "db.h"

struct row *limit_next(struct limit *step)
{
    for (; step->skip > 0; step->skip--)
        if (step->input->next(step->input) == NULL)
            return NULL;
    return step->left-- > 0 ? step->input->next(step->input) : NULL;
}
