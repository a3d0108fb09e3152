// Earlier versions of the functions in src/publish_check.stet. None of them is in force. They're
// kept, word for word, only because the migrations that created them have run.
import sql

pub const is_fit_to_publish_v1: Sql = """
  create function is_fit_to_publish(content jsonb) returns boolean immutable set jit = off return (
    with
      named as (
        select jsonb_path_query(content, '$.**.subject') as name
        union select jsonb_path_query(content, '$.**.predicate')),
      assumed as (
        select jsonb_agg(jsonb_build_object('form', 'some', 'subject', name, 'predicate', name)) as members
        from named where (content -> 'groups_have_members')::boolean),
      given as (select (content -> 'statements') || coalesce(members, '[]') as premises from assumed)
    select bool_and(
      are_contradictory(premises || statement) = (key = 'impossible')
        and are_contradictory(premises || denial) = (key = 'certain'))
    from given,
      jsonb_to_recordset(content -> 'conclusions') as c (statement jsonb, key text),
      jsonb_set(statement, '\{form}', to_jsonb(case statement ->> 'form'
        when 'all' then 'some_not' when 'some_not' then 'all'
        when 'no' then 'some' when 'some' then 'no' end)) as denial)
  """

pub const is_fit_to_publish_v2: Sql = """
  create or replace function is_fit_to_publish(content jsonb) returns boolean immutable set jit = off return (
    select not are_contradictory(premises) and (
      select bool_and(verdict_for(premises, value) = value ->> 'key')
      from jsonb_array_elements(content -> 'conclusions'))
    from premises_of(content) as premises)
  """

pub const is_well_formed_v1: Sql = """
  create function is_well_formed(content jsonb) returns boolean immutable
    return is_text(content -> 'title')
      and jsonb_typeof(content -> 'groups_have_members') = 'boolean'
      and (select bool_and(is_statement(value)) from jsonb_array_elements(content -> 'statements'))
      and (
        select bool_and(is_statement(value -> 'statement')
          and (value ->> 'key' in ('certain', 'impossible', 'undecided')) is true)
        from jsonb_array_elements(content -> 'conclusions'))
  """

pub const is_well_formed_v2: Sql = """
  create or replace function is_well_formed(content jsonb) returns boolean immutable
    return is_text(content -> 'title')
      and jsonb_typeof(content -> 'groups_have_members') = 'boolean'
      and (select bool_and(is_statement(value)) from jsonb_array_elements(content -> 'statements'))
      and (
        select bool_and(is_statement(value -> 'statement') and is_flag(value -> 'is_possibility')
          and (value ->> 'key' in ('certain', 'impossible', 'undecided')) is true)
        from jsonb_array_elements(content -> 'conclusions'))
  """

pub const premises_of_v1: Sql = """
  create function premises_of(content jsonb) returns jsonb immutable return (
    with named as (
      select jsonb_path_query(content, '$.**.subject') as name
      union select jsonb_path_query(content, '$.**.predicate'))
    select (content -> 'statements')
      || coalesce(jsonb_agg(jsonb_build_object('form', 'some', 'subject', name, 'predicate', name)), '[]')
    from named where (content -> 'groups_have_members')::boolean)
  """

pub const right_options_v1: Sql = """
  create function right_options(options jsonb, solution jsonb) returns bigint[] immutable return (
    select coalesce(
      array_agg(number) filter (where option @> solution and option <@ solution),
      array_agg(number) filter (where option -> 'none_of_these' = 'true'))
    from (
      select number, '\{"none_of_these": false, "follow": [], "either": []}' || given as option
      from jsonb_array_elements(options) with ordinality as o (given, number)) as offered)
  """

pub const is_option_v1: Sql = """
  create function is_option(option jsonb, conclusions integer) returns boolean immutable
    return jsonb_typeof(option) = 'object' and is_flag(option -> 'none_of_these')
      and (not option @> '\{"none_of_these": true}'
        or option <@ '\{"none_of_these": true, "follow": [], "either": []}')
      and are_numbers(option -> 'follow', conclusions)
      and not exists (
        select from jsonb_array_elements(option -> 'either')
        where not (jsonb_array_length(value) = 2 and value -> 0 <> value -> 1
          and are_numbers(value, conclusions)))
  """
