# Notes

## Open questions
- **Who pays for pages beyond the reservation?** The spec leaves it to the builder. The publisher
  gets the output and pays only what was reserved, so an outside worker can't run up a bill. The
  service bears the difference.
- **Who estimates a manuscript's length?** The service does, from the text. Since the estimate is
  also the most that a job can cost, a publisher can't be left to name it.
- **How are credits bought?** The spec names no payment provider, so an administrator records each
  payment. There are no refunds, and no way to correct a top-up of the wrong amount.
- **May a publisher cancel a job, or delete an output?** The spec doesn't say so, and they can't. A
  job that no worker takes keeps its credits reserved, and outputs are kept for good.

## Rules that must always hold
1. I'm charged once at most for a job, however often a request is repeated or the work is retried.
2. A job that finally fails costs me nothing, and I get its reserved credits back.
3. I pay for the pages that the service counted in the output, and never more than was reserved.
4. My balance never goes negative, and each credit that I bought is available, reserved for an
   unfinished job or spent on a finished one.
5. Only one worker at a time has the right to work on a job. Once its lease has expired it can never
   publish output, even if nobody has taken over.
6. Only I see my outputs, and only the worker that holds the lease sees my manuscript. No other
   publisher sees my jobs or my balance.
7. Only an administrator makes accounts or adds credits, and a payment is credited once.
