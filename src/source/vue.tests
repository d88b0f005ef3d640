import /src/fixtures { placed_lookups }
import /src/pattern

const component = `
  <template>
    <!-- <p>{{ $t('commented') }}</p> -->
    <template v-if="a > b"><img alt=x :title="$t('title')"></template>
    <p title="$t('text')">Don't call $t('text') at http://a.b, as 1 < 2 {{ $t('hint.' + kind) }}</p>
    <i18n-t keypath="terms" /> <i18n-t v-bind:keypath="'terms.' + n" /> <b v-t.preserve="'bold'" />
    <a @click="say($t(&quot;bye&quot;))" hidden></a>
  </template>
  <script setup lang="ts">
  const text = <string>$t('script')  // $t('commented')
  </script>
  <docs>Write {{ $t('example') }}</docs>
  `

test "lookups are found in directives, interpolations and scripts, on their own lines" {
  found = placed_lookups(read(component), ["$t"])
    .map(call => "{scan.position(component, call.offset).line} {pattern.query_text(call.query)}")
  expect found == ["3 title", "4 hint.*", "5 terms", "5 terms.*", "5 bold", "6 bye", "9 script"]
}

test "a component that can't be followed is refused" {
  source = each(
    `<template lang="pug">p= $t('a')</template>`,
    `<template>{{ a`,
    `<template><a b="`,
    "<script>",
    "<!--",
  )
  expect read(source) fails SyntaxError { .. }
}

fn asked(markup: Str) -> List<Text> {
  placed_lookups(read("<template>{markup}</template>"), ["$t"])
    .map(call => pattern.query_text(call.query))
}

expect asked(`{{ 'a' | lower | $t }}`) == ["*"]
expect asked(`<i18n-t :keypath tag="p" />`) == ["*"]
expect asked(`{{ $t('Q&amp;A') }} <a :b="c&&$t('d&notes; &lt')" />`) == ["Q&A", "d&notes; &lt"]

test "a context belongs to its own tag" {
  expect asked(`<Menu context="page" /><i18n-t keypath="a" />`) == ["a"]
}

test "a filter and a style may call the lookup function" {
  expect asked(`{{ 'a' | $t }}`) == ["a"]
  style = `<style>a::after { content: v-bind("$t('a')") }</style>`
  expect placed_lookups(read(style), ["$t"]).size == 1
}
