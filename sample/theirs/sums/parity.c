/* Permission is granted to anyone to read this sample, to copy it and to change it, for any
 * purpose and without a fee. It comes with no promise that it works, or that it is fit for
 * anything at all, and nobody who wrote it can be blamed for what happens when it is used.
 * Please keep this notice in each copy. */
int parity(unsigned word)
{
    for (int shift = 16; shift > 0; shift >>= 1)
        word ^= word >> shift;
    return word & 1;
}
