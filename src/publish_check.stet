// The database's check on publishing, as it's in force today. The database marks a question for
// itself, so that no route or program can publish one unchecked. Another program may add members of
// its own to a question's JSON, so this takes just the ones that the server reads.
//
// Each of these is part of a migration that has run, so never edit one. To change a function, move
// its text to src/replaced_sql.stet for the old step, write a `create or replace` here, and run
// that in a new step at the end of src/database.stet.
import sql

// ## The constraints

// Each is `not valid`, since questions that were published before it was added can't change.
pub const only_well_formed_questions_are_published: Sql = """
  alter table question add constraint only_well_formed_questions_are_published
    check (status <> 'published' or is_well_formed(content) is true) not valid
  """

pub const only_fit_questions_are_published: Sql = """
  alter table question add constraint only_fit_questions_are_published
    check (status <> 'published' or is_fit_to_publish(content) is true) not valid
  """

pub const marks_split_no_published_group: Sql = """
  alter table question add constraint marks_split_no_published_group
    check (status <> 'published' or not is_split_by_marks(content)) not valid
  """

// ## Whether every part is there, and of the right sort

// This is needed because `is_fit_to_publish` skips what it doesn't understand, and the server
// couldn't read such a question.
pub const is_well_formed: Sql = """
  create or replace function is_well_formed(content jsonb) returns boolean immutable
    return is_text(content -> 'title')
      and jsonb_typeof(content -> 'groups_have_members') = 'boolean'
      and (select bool_and(is_statement(value)) from jsonb_array_elements(content -> 'statements'))
      and (
        select bool_and(is_statement(value -> 'statement') and is_flag(value -> 'is_possibility')
          and (value ->> 'key' in ('certain', 'impossible', 'undecided')
            or (content ? 'options' and not value ? 'key')) is true)
        from jsonb_array_elements(content -> 'conclusions'))
      and case when content ? 'options'
        then are_numbers(jsonb_build_array(content -> 'key_option'), jsonb_array_length(content -> 'options'))
          and (
            select bool_and(is_option(value, jsonb_array_length(content -> 'conclusions')))
            from jsonb_array_elements(content -> 'options'))
        else not content ? 'key_option' end
  """

pub const is_statement: Sql = """
  create function is_statement(value jsonb) returns boolean immutable
    return (value ->> 'form' in ('all', 'no', 'some', 'some_not')
      and is_text(value -> 'subject') and is_text(value -> 'predicate')) is true
  """

// An option is either "none of these", or has lists of conclusions and of pairs of them.
pub const is_option: Sql = """
  create or replace function is_option(option jsonb, conclusions integer) returns boolean immutable
    return jsonb_typeof(option) = 'object' and is_flag(option -> 'none_of_these')
      and (not option @> '\{"none_of_these": true}'
        or option_of(option) = option_of('\{"none_of_these": true}'))
      and are_numbers(option -> 'follow', conclusions)
      and not exists (
        select from jsonb_array_elements(option -> 'either')
        where not (jsonb_array_length(value) = 2 and value -> 0 <> value -> 1
          and are_numbers(value, conclusions)))
  """

// Whether each item is a whole number from 1 to `highest`. A list that is left out passes.
pub const are_numbers: Sql = """
  create function are_numbers(list jsonb, highest integer) returns boolean immutable return not exists (
    select from jsonb_array_elements(list)
    where value::text not in (select generate_series(1, highest)::text))
  """

pub const is_text: Sql = """
  create function is_text(value jsonb) returns boolean immutable
    return (jsonb_typeof(value) = 'string' and value <> '""') is true
  """

// A flag is true, false or left out. A `Sql` would need parentheses around this `or`.
pub const is_flag: sql.Migration = """
  create function is_flag(value jsonb) returns boolean immutable
    return value is null or jsonb_typeof(value) = 'boolean'
  """

// ## Whether the statements agree, and the keys are right

// Each key that's given has to be right, and any `key_option` has to be the only right option.
pub const is_fit_to_publish: Sql = """
  create or replace function is_fit_to_publish(content jsonb) returns boolean immutable set jit = off return (
    select not are_contradictory(premises)
      and not exists (
        select from jsonb_array_elements(content -> 'conclusions')
        where case when value ? 'key' then verdict_for(premises, value) <> value ->> 'key' end)
      and case when content ? 'options'
        then right_options(content -> 'options', solution_of(premises, content -> 'conclusions'))
          = array[(content ->> 'key_option')::bigint]
        else true end
    from premises_of(content) as premises)
  """

// The statements, and that each group has members if the question assumes so.
pub const premises_of: Sql = """
  create or replace function premises_of(content jsonb) returns jsonb immutable return (
    select (content -> 'statements')
      || coalesce(jsonb_agg(jsonb_build_object('form', 'some', 'subject', name, 'predicate', name)), '[]')
    from names_in(content) where (content -> 'groups_have_members')::boolean)
  """

// Each name in a statement or a conclusion, once.
pub const names_in: Sql = """
  create function names_in(content jsonb) returns table (name text) immutable begin atomic
    select distinct statement ->> part
    from jsonb_array_elements(
        (content -> 'statements') || jsonb_path_query_array(content, '$.conclusions[*].statement')
      ) as statement,
      unnest(array['subject', 'predicate']) as part;
  end
  """

// The premises have to agree with each other.
pub const verdict_for: Sql = """
  create function verdict_for(premises jsonb, conclusion jsonb) returns text immutable return case
    when are_contradictory(premises || (conclusion -> 'statement')) then 'impossible'
    when conclusion -> 'is_possibility' = 'true' then 'certain'
    when are_contradictory(premises || denial_of(conclusion -> 'statement')) then 'certain'
    else 'undecided' end
  """

// The statement that's true just when this one is false.
pub const denial_of: Sql = """
  create function denial_of(statement jsonb) returns jsonb immutable
    return jsonb_set(statement, '\{form}', to_jsonb(case statement ->> 'form'
      when 'all' then 'some_not' when 'some_not' then 'all'
      when 'no' then 'some' when 'some' then 'no' end))
  """

// This follows each individual whom the premises promise, as src/chains.stet does.
pub const are_contradictory: Sql = """
  create function are_contradictory(premises jsonb) returns boolean immutable return exists (
    with recursive
      premise as (
        select * from jsonb_to_recordset(premises) as p (form text, subject text, predicate text)),
      individual (inside, outside) as (
        select array[subject, predicate], null from premise where form = 'some'
        union all
        select array[subject], predicate from premise where form = 'some_not'
        union all
        select inside || more, outside from individual, lateral (
          select array_agg(predicate) as more from premise
          where form = 'all' and subject = any (inside) and predicate <> all (inside)) as step
        where more is not null)
    select from individual where (outside = any (inside) or exists (
      select from premise where form = 'no' and inside @> array[subject, predicate])))
  """

// ## Which options are right

// Returns the numbers of the options that say the same as the solution, or else of any that say
// "none of these". One jsonb value contains another whatever the order of their lists, so two
// options say the same if each contains the other.
pub const right_options: Sql = """
  create or replace function right_options(options jsonb, solution jsonb) returns bigint[] immutable return (
    select coalesce(
      array_agg(number) filter (where option @> solution and option <@ solution),
      array_agg(number) filter (where option -> 'none_of_these' = 'true'))
    from jsonb_array_elements(options) with ordinality as o (given, number), option_of(given) as option)
  """

// The option that lists just the certain conclusions and the pairs.
pub const solution_of: Sql = """
  create function solution_of(premises jsonb, conclusions jsonb) returns jsonb immutable return (
    with marked as materialized (
      select number, verdict_for(premises, conclusion) as verdict,
        denial_of(conclusion -> 'statement') as denial,
        jsonb_build_array(conclusion #> '\{statement,subject}', conclusion #> '\{statement,predicate}') as names
      from jsonb_array_elements(conclusions) with ordinality as c (conclusion, number))
    select jsonb_build_object(
      'none_of_these', false,
      'follow', array(select number from marked where verdict = 'certain'),
      'either', array(
        select jsonb_build_array(one.number, other.number) from marked as one, marked as other
        where case when one.number < other.number
            and one.verdict = 'undecided' and other.verdict = 'undecided'
            and one.names @> other.names and one.names <@ other.names
          then are_contradictory(premises || one.denial || other.denial) end)))
  """

// Fills in an option's defaults, and drops any members that the server doesn't read.
pub const option_of: Sql = """
  create function option_of(given jsonb) returns jsonb immutable return jsonb_build_object(
    'none_of_these', coalesce(given -> 'none_of_these', 'false'),
    'follow', coalesce(given -> 'follow', '[]'),
    'either', coalesce(given -> 'either', '[]'))
  """

// ## Whether a direction mark makes one group into two

// The server drops direction marks as it saves a question, but another program may keep them.
pub const is_split_by_marks: Sql = """
  create function is_split_by_marks(content jsonb) returns boolean immutable set jit = off return (
    select count(*) <> count(distinct translate(name, U&'\\200E\\200F', '')) from names_in(content))
  """
