# Syllogism Practice Checker

An HTTP service on Postgres, where tutors publish syllogism questions and candidates practice them.
