# Coverage Ratchet

Unites XML coverage reports from different machines, and decides whether any folder of a project has slipped below its previous standard.
