# Conversion Credit Queue

An HTTP service that queues ebook conversion jobs for outside workers. It's being built from SPEC.md.
